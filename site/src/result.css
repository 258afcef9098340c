.decision h2 { font-size: 1.875rem }

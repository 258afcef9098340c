.summaries { margin-top: 1rem }

.stack { --gap: 0.75rem }
.primary { width: 100% }
.row { justify-content: center }
p { overflow-wrap: anywhere }

.deadlines { display: flex; flex-wrap: wrap; gap: 0.75rem 2.5rem; margin-block: 0 1.5rem }
.deadlines dt { font-size: 0.875rem; font-weight: normal }
.deadlines dd { margin: 0 }
.hold { display: grid; gap: 0.375rem; margin-block: 0 1.5rem; overflow-wrap: anywhere }
.hold > *, .hold li { margin-block: 0 }

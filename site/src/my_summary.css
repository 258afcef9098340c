header { flex-wrap: nowrap; align-items: start }
.end { flex: none }

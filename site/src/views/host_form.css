.host-form { width: 32rem }
h2 { overflow-wrap: anywhere }
.fields { display: grid; grid-template-columns: 1fr 1fr; align-items: start; gap: 0.875rem 1rem }
.fields > * { min-width: 0; margin: 0 }
.lock { grid-column: 1 / -1 }

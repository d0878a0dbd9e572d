.also-away { margin-top: 0.5rem; padding: 0.7rem 0.9rem; border-radius: var(--radius); background: var(--muted); overflow-wrap: anywhere }
.also-away > * { margin: 0 }
.also-away h3 { font-size: 1em; font-weight: 600 }
.also-away ul { padding-inline-start: 1.1rem }
.also-away li { margin: 0.25rem 0 0 }
.also-away .dates { display: inline-block }

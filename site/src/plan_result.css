.shifts { display: grid; grid-template-columns: repeat(auto-fit, minmax(12rem, 1fr)); gap: 0.75rem; margin: 0 }
.shifts > div { display: grid; gap: 0.2rem; padding: 0.9rem 1rem; border: 1px solid var(--border); border-radius: var(--radius) }
.shifts > div:first-child { border-color: var(--primary); box-shadow: 0 0 0 1px var(--primary) }
.shifts dt { color: var(--muted-foreground); font-weight: 400 }
.shifts dd { margin: 0 }
.when { font-size: 1.5rem; font-weight: 650; letter-spacing: -0.02em }
h3 { margin-bottom: 0.25rem; font-size: 0.95rem }

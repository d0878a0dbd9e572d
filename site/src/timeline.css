.timeline { padding-top: 0.9rem; direction: ltr; print-color-adjust: exact }
.lane { --visit-row: 0rem; position: relative; height: calc(3.25rem + var(--visit-row)); border-radius: 0.4rem; background: var(--muted) }
.lane.with-visits { --visit-row: 1.65rem }
.bar { position: absolute; overflow: hidden; border-radius: 0.3rem }
.stay { container-type: inline-size; top: 0; height: 1.85rem; background: var(--tone); box-shadow: inset -1px 0 var(--background); color: white }
.visit { border: 2px solid var(--tone, currentColor); background: color-mix(in srgb, var(--tone, currentColor) 20%, var(--background)) }
.bar.visit { container-type: inline-size; top: 2.1rem; height: 1.4rem; min-width: 5px; border-radius: 0.7rem }
.stay > span, .visit > span { display: block; padding-inline: 0.45rem; font-size: 0.85rem; font-weight: 550; line-height: 1.85rem; white-space: nowrap; overflow: hidden; text-overflow: ellipsis }
.visit > span { font-size: 0.75rem; line-height: calc(1.4rem - 4px) }
@container (width < 2.9rem) { .stay > span, .visit > span { color: transparent } }
.bar.approved, .bar.expected, .bar.on-leave { top: calc(2.1rem + var(--visit-row)); height: 0.9rem; min-width: 3px }
.on-leave { border-radius: 0; background: var(--tone) }
.approved { background: var(--dawn) }
.expected { border: 1px solid #c98a22; background: repeating-linear-gradient(135deg, var(--dawn) 0 2px, transparent 2px 5px) }
.today { position: absolute; top: -0.3rem; bottom: 0; border-left: 2px solid var(--foreground); pointer-events: none }
.today small { position: absolute; bottom: 100%; translate: -50%; color: var(--foreground); font-weight: 600; line-height: 1.1 }
.months { position: relative; height: 1.4rem; overflow: hidden }
.months small { position: absolute; padding: 0.2rem 0.25rem 0; border-left: 1px solid var(--border); color: var(--muted-foreground) }
.legend { gap: 0.25rem 1.25rem; font-size: 0.85rem }
.legend i { display: inline-block; width: 1.1rem; height: 0.7rem; margin-inline-end: 0.4rem; border-radius: 0.2rem }
.legend .visit { border-radius: 0.7rem }

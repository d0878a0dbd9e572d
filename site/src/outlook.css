.outlook {
  display: flex; align-items: center; justify-content: space-between; gap: 1.5rem;
  padding: clamp(1.25rem, 3vw, 2.25rem); border: 0; border-radius: calc(var(--radius) * 1.6); color: white;
  background: radial-gradient(38% 85% at 90% 125%, #f6b352cc, transparent), linear-gradient(110deg, var(--night), #0b6a8f);
}
.lead-in, .detail { color: #d5eaf2 }
.answer { margin-block: 0.15rem 0.35rem; font-size: clamp(1.6rem, 4vw, 2.75rem); font-weight: 700; line-height: 1.15; letter-spacing: -0.025em }
.row:not(:empty) { margin-top: 1.25rem }
.row :global(button) { border-color: #ffffff59; background: #ffffff14; color: white }
.row :global(button:hover) { background: #ffffff2b }
.row :global(button.primary) { border-color: transparent; background: var(--dawn); color: #33210a }
.row :global(button.primary:hover) { background: #f9c577 }
.row :global(button:focus-visible) { outline-color: white }

.dial { display: grid; flex: none; place-items: center; width: 9.5rem }
.dial > * { grid-area: 1 / 1 }
.dial svg { width: 100%; height: auto; rotate: -90deg; fill: none; stroke-width: 2.6; stroke-linecap: round }
.track { stroke: #ffffff30 }
.arc { stroke: var(--dawn) }
.dial p { display: grid; text-align: center; line-height: 1.15 }
.dial strong { font-size: 2rem; letter-spacing: -0.03em }
.dial small { color: #d5eaf2 }

@media (width < 40rem) { .dial { display: none } }
@media print { .outlook { print-color-adjust: exact } }

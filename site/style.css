@import "stet/look";

@palette { color: #0b6a8f; gray: warm }

:root { --radius: 0.625rem; --dawn: #f6b352; --night: #0c3547 }

/* Signing in */
.entrance { display: grid; min-height: 100dvh; grid-template-columns: 1fr 1fr }
.entrance > aside {
  display: grid; align-content: center; gap: 1rem; padding: clamp(1.5rem, 6vw, 5rem); color: white;
  background: radial-gradient(90% 55% at 50% 112%, var(--dawn), transparent), linear-gradient(var(--night), #0b6a8f);
}
.entrance > aside svg { width: 3rem; height: 3rem; color: var(--dawn) }
.entrance > aside strong { font-size: clamp(1.5rem, 3.4vw, 2.75rem); line-height: 1.1; letter-spacing: -0.02em }
.entrance > aside p { max-width: 26rem; font-size: 1.1rem; opacity: 0.9 }
.entrance > main { width: min(27rem, 100%); margin: auto; padding: 1.5rem }
@media (width < 48rem) { .entrance { grid-template: auto 1fr / 1fr } }

.sign-in { width: 100%; max-width: 24rem; margin-inline: auto }
.signed-out { visibility: hidden }
.sign-in-again { width: 26rem; border: 0; background: none; box-shadow: none }
.sign-in-again[open] { display: grid; gap: 1rem }
.sign-in-again > .row { order: -1 }
.sign-in-again::backdrop { background: var(--background) }

/* The frame */
.account { min-width: 0; max-width: 100%; height: auto; padding: 0.25rem }
.account > .wide-only { overflow: hidden; text-overflow: ellipsis; white-space: nowrap }
@media (width >= 48rem) { nav .count { background: var(--dawn); color: #33210a; font-weight: 650 } }
.stats { margin-bottom: 1.5rem }
.options { padding-top: 0.75rem }
.notices [data-kind] { align-items: safe center; max-height: 40dvh; overflow-y: auto }

/* Stet's lists and tables keep text to one line and hide the rest, which here may be a date or a reason */
.list > li > div > small { white-space: normal }
.in-pane td.wrap { min-width: 7rem; overflow-wrap: anywhere }

/* Forms */
.form-card { max-width: 28rem }
.form-dialog { width: 32rem }
.form-dialog > h2 { margin-bottom: 1rem }
.field-pair { display: grid; grid-template-columns: repeat(auto-fit, minmax(9rem, 1fr)); gap: 1rem }
@media (width < 30rem) { .card.field-pair { grid-template-columns: 1fr } }
.hint { display: block; margin-top: 0.35rem }

/* The colors of places, breaks and leave, which a swatch, a meter or a timeline reads from --tone */
.place-1 { --tone: #17789f }
.place-2 { --tone: #3f7f4f }
.place-3 { --tone: #7a5bb5 }
.place-4 { --tone: #b5506b }
.place-5 { --tone: #52687a }
.carried, .rest { --tone: var(--dawn) }
.on-leave { --tone: var(--muted-foreground) }
.list > li { align-items: center }
.swatch { flex: none; width: 0.7rem; height: 0.7rem; border-radius: 0.2rem; background: var(--tone) }
.meter { display: flex; height: 0.8rem; overflow: hidden; border-radius: 1rem; background: var(--muted) }
.meter > span { background: var(--tone); box-shadow: inset -2px 0 var(--card) }
.parts .number { max-width: 55%; overflow-wrap: anywhere }

/* Changes to a record */
.dashboard, .cards { gap: 1.25rem }
.dashboard > *, .cards > * { margin: 0 }
.cards { --column-width: 22rem }
.cards:empty { display: none }
.entries { --column-width: 21rem }
.entries .marks { display: grid; flex: none; justify-items: end; gap: 0.25rem }
.absences { margin-top: 2rem }
.change-icon { display: grid; flex: none; place-items: center; width: 2.25rem; height: 2.25rem; border-radius: 50%; background: var(--muted); color: var(--primary-text) }
.list > li:has(> .change) { flex-wrap: wrap; justify-content: end }
.change { flex: 1 1 12rem; min-width: 0; overflow-wrap: anywhere }
.change > strong { font-weight: 550 }
.change > small { display: block; color: var(--muted-foreground) }
.waiting .objection { flex-basis: 100%; margin: 0 }
.consequences { display: grid; gap: 0.25rem; margin: 0; padding: 0.7rem 0.9rem; border-radius: var(--radius); background: var(--muted); list-style: none }
.consequences > li { margin: 0 }
.consequences:empty { display: none }

/* Tables of people */
.person { display: inline-flex; align-items: center; gap: 0.6rem; color: inherit; font-weight: 550; text-decoration: none }
.in-hand { display: inline-grid; grid-template-columns: 5rem 3rem; align-items: center; gap: 0.4rem }
.in-hand .meter { height: 0.45rem }
.in-hand .meter > span { box-shadow: none }

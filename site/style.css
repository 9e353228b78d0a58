@import "stet/look";

/* Glacier blue leaves green, amber and red free to mean safe, doubtful and too far. */
@palette { color: #1d5a8a; gray: cool }

.sign-in { width: 100%; max-width: 24rem; margin-inline: auto }
.signed-out { visibility: hidden }
.sign-in-again { width: 26rem; border: 0; background: none; box-shadow: none }
.sign-in-again[open] { display: grid; gap: 1rem }
.sign-in-again > .row { order: -1 }
.sign-in-again::backdrop { background: var(--background) }
fieldset[name=code] { display: contents }

.welcome { display: grid; gap: 2rem; align-content: center; min-height: 100dvh; padding: 1rem }
.welcome hgroup { display: grid; gap: 0.5rem; justify-items: center; text-align: center }
.welcome hgroup svg { width: 3.5rem; height: 3.5rem; color: var(--primary-text) }

.form-dialog { width: 32rem }
.field-pair { display: grid; grid-template-columns: 1fr 1fr; gap: 1rem; align-items: start }
footer > .apart { margin-inline-end: auto }

.section > header h2 { font-size: 1.1rem }
.section > header p { margin: 0; color: var(--muted-foreground) }
.section.own { border-color: var(--primary) }
.add-section { align-self: start; justify-self: start }

@import "stet/look";

/* Glacier blue leaves green, amber and red free to mean safe, doubtful and too far. */
@palette { color: #1d5a8a; gray: cool }

:root {
  --safe: light-dark(#157347, #4cc38a);
  --doubtful: light-dark(#a15c00, #f1b24a);
  --danger: light-dark(#c1272d, #ff7b72);
}

/* A name, a note or a reason may be one long word. Unlike break-word, this also stops it from
   widening its column. */
body { overflow-wrap: anywhere }
.own-name { max-width: 20vw; white-space: normal }

.sign-in { width: 100%; max-width: 24rem; margin-inline: auto }
.signed-out { visibility: hidden }
.sign-in-again { width: 26rem; border: 0; background: none; box-shadow: none }
.sign-in-again[open] { display: grid; gap: 1rem }
.sign-in-again > .row { order: -1 }
.sign-in-again::backdrop { background: var(--background) }

.welcome { display: grid; gap: 2rem; align-content: center; min-height: 100dvh; padding: 1rem }
.welcome hgroup { display: grid; gap: 0.5rem; justify-items: center; text-align: center }
.welcome hgroup svg { width: 3.5rem; height: 3.5rem; color: var(--primary-text) }

.form-dialog { width: 32rem }
.field-pair { display: grid; grid-template-columns: 1fr 1fr; gap: 1rem; align-items: start }
footer > .apart { margin-inline-end: auto }

:is(.section, .waypoint-panel) > header h2 { font-size: 1.1rem }
:is(.section, .waypoint-panel) > header p { margin: 0; color: var(--muted-foreground) }
.section.own { border-color: var(--primary) }
.add-button { align-self: start; justify-self: start; white-space: normal; text-align: start }

/* A section's route beside its side paths, or a waypoint's retreat beside its other choices. */
.side-by-side { display: grid; grid-template-columns: minmax(0, 6fr) minmax(0, 5fr); gap: 1.5rem 3rem; margin-top: 1rem }
.side-by-side :is(ol, ul) { list-style: none; margin: 0; padding: 0 }
li:is(.waypoint, .path) { display: flex; flex-wrap: wrap; align-items: center; gap: 0 0.5rem; min-height: 2.4rem; margin: 0 }
.facts { display: flex; flex: 1 1 11rem; flex-wrap: wrap; align-items: center; gap: 0 0.6rem; min-width: 0 }
.facts > small { flex-basis: 100% }
li.path:has(.closure) > .facts { flex-basis: 22rem }
.buttons { margin-inline-start: auto; display: flex; flex-wrap: wrap; gap: 0.1rem }
.times { display: flex; gap: 0.9rem; color: var(--muted-foreground); font-size: 0.875rem }
.times > span { white-space: nowrap }

.timeline > li { position: relative; padding-block: 0.2rem; padding-inline-start: 1.75rem }
.timeline > li::before { content: ""; position: absolute; inset-block: 0; inset-inline-start: 0.42rem; border-inline-start: 3px solid var(--primary) }
.timeline > li:first-child::before { top: 50% }
.timeline > li:last-child::before { bottom: 50% }
.timeline > .closed::before { border-inline-start: 3px dotted var(--danger) }
.timeline > .waypoint::after { content: ""; position: absolute; inset-inline-start: 0; width: 1rem; height: 1rem; border: 3px solid var(--primary); border-radius: 50%; background: var(--card) }
.timeline > .exit::after { border-color: var(--safe); background: var(--safe) }

/* Ruled rows under a small heading. */
.titled-list { display: grid; gap: 0.4rem; align-content: start }
.titled-list h3 { margin: 0; color: var(--muted-foreground); font-size: 0.875rem }
.titled-list li { padding-block: 0.4rem; border-top: 1px solid var(--border) }

.side-paths ul + h3 { margin-top: 1rem }
.side-paths .times { flex-basis: 100% }

@media (max-width: 56rem) {
  .side-by-side { grid-template-columns: minmax(0, 1fr) }
}

/* Retreats. */
.over { color: var(--danger) }
.hours { color: var(--muted-foreground); font-size: 0.875rem; font-weight: 400; white-space: nowrap }
.direction { vertical-align: middle; display: inline-flex; align-items: center; gap: 0.35rem; font-weight: 550; white-space: nowrap }
.direction svg { width: 1.1em; height: 1.1em }
.way-at_exit { color: var(--safe) }
.way-no_way { color: var(--danger) }
.retreat-table tr:has(.over, .way-no_way) { --row-background: color-mix(in srgb, var(--danger) 8%, var(--background)) }

.cause-another_guide { --tone: var(--danger) }
.cause-own_guide, .cause-distance { --tone: var(--doubtful) }
.caution { --tone: var(--muted-foreground) }
.stretch { display: grid; grid-template-columns: auto minmax(0, 1fr); gap: 0.75rem; padding: 0.8rem 1rem; border-inline-start: 4px solid var(--tone); border-radius: var(--radius); background: color-mix(in srgb, var(--tone) 9%, var(--background)) }
.stretch > svg { width: 1.3rem; height: 1.3rem; color: var(--tone) }
.stretch h2 { margin: 0; font-size: 1rem }
.stretch :is(p, ul) { margin: 0.15rem 0 0; padding: 0 }
.closure { color: var(--danger) }
.closure .muted { white-space: nowrap }

.closed-paths { padding: 0.6rem 1rem; border: 2px solid var(--danger); border-radius: var(--radius) }
.closed-paths h2 { margin: 0; color: var(--danger); font-size: 1rem; break-after: avoid }
.closed-paths > ul { margin: 0; padding: 0; list-style: none }
.closed-paths > ul > li { margin: 0.4rem 0 0; break-inside: avoid }
.reasons { margin: 0; padding-inline-start: 1.1rem; list-style: disc }
.reasons li { margin: 0 }

.consequences h3 { margin: 0 0 0.25rem; font-size: 0.875rem }
.consequences ul { max-height: 12rem; margin: 0; padding: 0; overflow: auto; list-style: none }
.consequences li { display: flex; flex-wrap: wrap; gap: 0 0.4rem; margin: 0; padding-block: 0.3rem; border-top: 1px solid var(--border) }
.consequences li > :first-child { flex: 1 }
.consequences .hours { flex-basis: 100%; text-align: end }

#chosen-waypoint { scroll-margin-bottom: 7rem }
.itinerary p { margin: 0 }
.total { display: flex; justify-content: space-between; padding-top: 0.5rem; border-top: 1px solid var(--foreground); font-weight: 650 }

.approval { --tone: var(--doubtful); display: flex; flex-wrap: wrap; align-items: center; gap: 0.5rem 0.75rem; padding: 0.6rem 1rem; border: 1px solid color-mix(in srgb, var(--tone) 35%, var(--background)); border-radius: var(--radius); background: var(--card) }
.approval.approved { --tone: var(--safe) }
.approval > svg { width: 1.4rem; height: 1.4rem; color: var(--tone) }
.approval > div { flex: 1 1 14rem; min-width: 0 }
.approval p { max-width: none; margin: 0 }
.approval strong { color: var(--tone) }
.approval .lapse { color: var(--muted-foreground); font-size: 0.875rem }

/* The border sets it apart on paper too. */
strong.out-of-date { display: flex; align-items: center; gap: 0.5rem; width: fit-content; padding: 0.25rem 0.6rem; border: 2px solid; border-radius: var(--radius); color: var(--danger) }
.behind-notices { position: fixed; z-index: 10; inset: auto 1rem 5rem; width: fit-content; margin-inline: auto }
.behind-notices button { margin-inline-start: 0.75rem }

/* If the page falls behind while a dialog is open, Stet draws the notice itself until that closes.
   Its Dismiss would take the warning away too (see out_of_date.stet). */
.behind dialog #notices [role=status] button { display: none }

.history { margin: 0; padding: 0; list-style: none }
.history li { display: flex; align-items: center; gap: 0.9rem; margin: 0; padding-block: 0.6rem; border-bottom: 1px solid var(--border) }
.history li > svg { flex: none; width: 1.2rem; height: 1.2rem; color: var(--muted-foreground) }
.history li > div { flex: 1; min-width: 0 }
.history p { margin: 0 }
.history .topic-closing > svg { color: var(--danger) }
.history :is(.topic-reopening, .topic-approval) > svg { color: var(--safe) }

/* Outings. */
.outings > .list > li { flex-wrap: wrap }
.outings > .list > li > div { flex: 1 1 16rem }
.outings hgroup :is(h2, p) { margin: 0 }
.arrival { font-variant-numeric: tabular-nums; white-space: nowrap }
.leave-by { font-weight: 600 }
.verdict { color: var(--danger); font-weight: 600 }
.verdict.good { color: var(--safe) }

/* The border sets it apart on paper too, where there may be no colour or background. */
.blocked-leg { display: grid; grid-template-columns: auto minmax(0, 1fr); gap: 0.1rem 0.5rem; margin-block: 0.4rem; padding: 0.4rem 0.6rem; border: 2px solid var(--danger); border-radius: var(--radius); background: color-mix(in srgb, var(--danger) 9%, var(--background)); font-weight: 400 }
.blocked-leg::before { content: attr(aria-label); grid-column: 1 / -1; font-size: 0.75rem }
.blocked-leg :is(svg, strong) { color: var(--danger) }

/* A retreat that was beside the warning, or came after it, would read as the way round. So it stays
   level with its place, and where the rows are cards, the warning goes last. */
.timetable tr:has(.blocked-leg) > td { vertical-align: baseline }

@media screen and (max-width: 48rem) {
  .timetable td:has(.blocked-leg) { display: contents }
  .timetable .stop { order: -9; flex: 1; min-width: 0 }
  .blocked-leg { order: 9; flex-basis: 100%; margin-block: 0.75rem 0 }
}

@media print {
  .shell > header, .behind-notices button, .traverse :is(button, [role=tablist]) { display: none }
  /* With display: none, Stet would take the notice back. */
  .behind-notices { clip-path: inset(50%) }
  .retreat-table tr { break-inside: avoid }
  /* On paper the columns go by their contents, so a long retreat or note would squeeze these. */
  .retreat-table td.wrap { min-width: 10rem; max-width: 18rem }
  .blocked-leg { min-width: 14rem }
}

/* The list of traverses. A card's link covers the whole of it. */
.traverses { display: grid; grid-template-columns: repeat(auto-fill, minmax(min(100%, 24rem), 1fr)); gap: 1.25rem; margin: 0; padding: 0; list-style: none }
.traverses > li { position: relative; display: grid; gap: 0.4rem; align-content: start; margin: 0 }
.traverses > li:hover { border-color: var(--primary-text) }
.traverses :is(header, h2, p) { margin: 0 }
.traverses .alert { margin-top: 0.3rem }
.traverses h2 a { color: inherit; text-decoration: none }
.traverses h2 a::after { content: ""; position: absolute; inset: 0 }
.traverses h3 { margin: 0.3rem 0 0; color: var(--muted-foreground); font-size: 0.875rem }
.own-outings { margin: 0; padding: 0; list-style: none }
.own-outings a { position: relative }
.skyline { width: 100%; height: auto; margin-bottom: 0.4rem; border-radius: var(--radius) }
.skyline polygon { fill: color-mix(in srgb, var(--primary-text) 10%, var(--card)) }
.skyline polyline { fill: none; stroke: var(--primary-text); stroke-width: 1.75 }
.skyline circle { fill: var(--primary-text); stroke: var(--card) }
.skyline .over { r: 5px; fill: var(--danger) }

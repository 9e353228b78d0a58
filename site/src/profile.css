.profile { margin: 0; border: 1px solid var(--border); border-radius: calc(var(--radius) * 1.5); background: var(--card); overflow: hidden }
.profile-scroll { padding-top: 0.5rem; overflow-x: auto }
svg { display: block; width: 100%; height: auto; max-width: none }
text { font-size: 12px; text-anchor: middle; fill: var(--foreground) }
path { fill: none; stroke-linecap: round; stroke-linejoin: round }

.mountain { fill: color-mix(in srgb, var(--primary-text) 10%, var(--card)) }
.highlight { fill: var(--tone); opacity: 0.14 }

.band path { stroke: var(--muted-foreground); opacity: 0.6 }
.band text { text-anchor: start; fill: var(--muted-foreground) }
.band .name { font-size: 13px; font-weight: 600; fill: var(--foreground) }
.band.own path { stroke: var(--primary-text); stroke-width: 2.5; opacity: 1 }

.trail { stroke: var(--primary-text); stroke-width: 3.5 }
.side .trail { stroke-width: 2; stroke-dasharray: 6 5 }
.untimed .trail { stroke: var(--muted-foreground); stroke-width: 2; stroke-dasharray: 1 6 }
.closed .trail { stroke: var(--danger) }
.taken .glow { stroke: var(--safe); stroke-width: 14; opacity: 0.4 }
.barrier circle { fill: var(--danger); stroke: var(--card); stroke-width: 2 }
.barrier path { stroke: var(--card); stroke-width: 3 }

.marker { --ink: var(--primary-text); cursor: pointer; outline: none }
.marker.way-at_exit { --ink: var(--safe) }
.marker.over { --ink: var(--danger) }
.disc { fill: var(--ink); stroke: var(--card); stroke-width: 2 }
.ring { fill: transparent; stroke-width: 2.5 }
.marker:is(:hover, [aria-pressed=true]) .ring { stroke: var(--ink) }
.marker:focus-visible .ring { stroke: var(--foreground) }
.marker path { stroke: var(--card); stroke-width: 2.25 }
.marker text { font-weight: 600; stroke: var(--card); stroke-width: 3; stroke-opacity: 0.75; stroke-linejoin: round; paint-order: stroke }
.marker .hours { font-size: 11px; font-weight: 400 }

.bar rect { fill: var(--primary-text); opacity: 0.55 }
.bar.over rect { fill: var(--danger); opacity: 0.9 }
.bar.over text { fill: var(--danger); font-weight: 650 }
.bar.endless rect { fill: none; stroke: var(--danger); stroke-width: 1.5; stroke-dasharray: 4 3 }
.limit path { stroke: var(--foreground); stroke-dasharray: 4 5; opacity: 0.55 }
.limit .axis { stroke: var(--border); stroke-dasharray: none; opacity: 1 }
.limit text { text-anchor: start; font-size: 11px; fill: var(--muted-foreground) }

figcaption { display: flex; flex-wrap: wrap; gap: 0.25rem 1.25rem; margin: 0; padding: 0.6rem 1rem; border-top: 1px solid var(--border); color: var(--muted-foreground); font-size: 0.8rem }
figcaption > :first-child { margin-inline-end: auto }
.key { display: flex; align-items: center; gap: 0.4rem }
.key::before { content: ""; width: 1.1rem }
.key.side::before { border-top: 2px dashed var(--primary-text) }
.key.closed::before { border-top: 3px solid var(--danger) }
.key.area::before { height: 0.8rem; border-radius: 2px; background: var(--tone); opacity: 0.3 }

@media print {
  svg { min-width: 0 !important }
  figcaption > :first-child { display: none }
}

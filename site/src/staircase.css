.staircase { display: block; box-sizing: border-box; width: 100%; height: auto; padding: .5rem .5rem .25rem 0; align-self: center }
path { fill: none; stroke: var(--ink); vector-effect: non-scaling-stroke }
text { fill: var(--muted-foreground); font: 13px var(--font-heading) }
.weight { text-anchor: end }
.year { text-anchor: middle }
.rule { stroke: var(--border); stroke-width: .75 }
.axis { stroke-width: 1.25 }

.body { fill: var(--muted); stroke: none }
.stairs { stroke-width: 2.25 }
.step circle { fill: var(--card); stroke: var(--ink); stroke-width: 1.5 }
.step text { fill: var(--ink); font-size: 15px; font-weight: 700 }
.displaced path { stroke: var(--spot); stroke-width: 3 }
.displaced text { fill: var(--spot) }

.raised { fill: var(--spot); fill-opacity: .14; stroke: none }
.new-stairs { stroke: var(--spot); stroke-width: 2.25; stroke-dasharray: 7 3 }
.plumb { color: var(--spot) }
.plumb.short { color: var(--ink) }
.string { stroke: currentColor; stroke-dasharray: 2 3 }
.bob, .plumb rect { fill: currentColor; stroke: currentColor }
.short .bob { fill: var(--card); stroke-width: 1.5 }
.plumb text { fill: var(--card); font-size: 14px; font-weight: 700; text-anchor: middle }

.key { display: flex; flex-wrap: wrap; gap: .25rem 1.25rem; margin: 0; padding: 0; list-style: none; font-size: .85rem }
.key li { display: flex; align-items: center; gap: .4rem; margin: 0 }
.key svg { width: 24px; height: 16px }

/* The drawing shrinks on a phone, so its lettering grows. */
@media (max-width: 34rem) {
  text { font-size: 18px }
  .step text { font-size: 19px }
  .plumb text { font-size: 17px }
}

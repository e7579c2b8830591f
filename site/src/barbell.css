.barbell { display: grid; align-content: center; gap: .25rem; padding: .75rem }
svg { display: block; width: 100%; height: auto }
path, ellipse, circle { fill: var(--card); stroke: var(--ink); stroke-width: 1.4; stroke-linejoin: round; vector-effect: non-scaling-stroke }
.fine, .knurl, .center-line, .balloon path { fill: none; stroke-width: .7 }
.center-line { stroke-dasharray: 12 3 2 3 }
text { fill: var(--ink); font: 700 15px var(--font-heading); text-anchor: middle }
.load { font-size: 44px }

/* A wash of each plate's competition color. */
.rim-red > path { fill: color-mix(in srgb, #d8362a 40%, var(--card)) }
.rim-blue > path { fill: color-mix(in srgb, #2f6fc4 40%, var(--card)) }
.rim-yellow > path { fill: color-mix(in srgb, #f2c230 50%, var(--card)) }
.rim-green > path { fill: color-mix(in srgb, #35934f 40%, var(--card)) }

ol { display: flex; flex-wrap: wrap; justify-content: center; gap: .25rem 1rem; margin: 0; padding: 0; list-style: none; counter-reset: part; font-size: .8rem }
li { display: flex; align-items: center; gap: .3rem; margin: 0; counter-increment: part }
li::before {
  content: counter(part); display: grid; place-items: center; width: 1.1rem; height: 1.1rem;
  border: 1px solid; border-radius: 50%; font: 700 .75rem/1 var(--font-heading);
}

.scoresheet { border: 1.5px solid var(--ink); background: var(--card) }
dl { display: flex; flex-wrap: wrap; gap: .75rem 2rem; margin: 0; padding: .75rem 1rem }
dl > div { min-width: 0 }
dt { color: var(--muted-foreground); font: 700 .8rem/1.6 var(--font-heading); text-transform: uppercase; letter-spacing: .07em }
dd { margin: 0; overflow-wrap: anywhere }
.lifts { border-top: 1px solid var(--ink) }
.boxes { display: flex; gap: .35rem }
.box { display: grid; justify-items: center; min-width: 3.6rem; padding: .25rem .4rem; border: 1px solid var(--border) }
.box b, .total { font: 700 1.5rem/1.15 var(--font-heading) }
.box small { color: inherit; font-size: .7rem }
.total { font-size: 2.4rem }
.best { border-color: var(--ink); background: var(--ink); color: var(--card) }
.is-missed { color: var(--spot) }
.is-missed b { text-decoration: line-through }

.bars { display: grid; grid-template-columns: repeat(auto-fit, minmax(15rem, 1fr)) }

.logbook { margin: 0; padding: 0; list-style: none }
.logbook li { display: grid; grid-template-columns: 6rem 1fr; align-items: baseline; margin: 0; padding: .4rem 0; border-bottom: 1px solid var(--border); overflow-wrap: anywhere }
.logbook small { color: var(--muted-foreground) }

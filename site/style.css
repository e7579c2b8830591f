@import "stet/look";

/* A workshop manual: black ink on cream paper, with one spot color. In the dark it's a blueprint. */
@palette { color: #b3261e; gray: warm; buttons: ink }

:root {
  --background: light-dark(#f6f1e3, #111c28);
  --card: light-dark(#fffdf6, #172535);
  --popover: var(--card);
  --muted: light-dark(#efe9d7, #203246);
  --secondary: var(--muted);
  --accent: var(--muted);
  --input: light-dark(#756d5c, #76889d);
  --border: light-dark(#d5ccb4, #33485f);
  --muted-foreground: light-dark(#5c5547, #a9b8c8);
  --ink: light-dark(#1d1a16, #e9eef4);
  --spot: light-dark(#b3261e, #ff9085);
  --signal: #f2c230;
  --radius: 2px;
  --font-sans: "Helvetica Neue", Helvetica, Arial, "Liberation Sans", sans-serif;
  --font-heading: "Avenir Next Condensed", "Arial Narrow", "Liberation Sans Narrow", "Roboto Condensed", sans-serif-condensed, sans-serif;
}

/* The frame */
.shell > header { border-top: 6px solid var(--spot); border-bottom: 2px solid var(--ink); background: var(--card) }
.brand { white-space: nowrap; font: 700 1.25rem var(--font-heading); text-transform: uppercase; letter-spacing: .04em }
.account { max-width: min(12rem, 33vw) }
.account > span { overflow: hidden; text-overflow: ellipsis; white-space: nowrap }
.chapter-number {
  display: grid; place-items: center; width: 1.35rem; height: 1.35rem; flex: none;
  border: 1.5px solid currentColor; font: 700 .85rem/1 var(--font-heading);
}
[aria-current] > .chapter-number { border-color: var(--ink); background: var(--ink); color: var(--card) }
.to-do { min-width: 1.2rem; padding: 0 .3rem; border-radius: 1rem; background: var(--spot); color: var(--card); font-size: .75rem; font-weight: 700; line-height: 1.2rem; text-align: center }

/* A secretary's six chapters only fit a tablet's bar without their numbers. */
@media (40rem < width < 66rem) {
  .chapter-number { display: none }
  .brand { font-size: 1rem }
  .account { max-width: 6.5rem }
}
main.flow > section { border-top: 0; padding-top: 0 }

/* A tint alone is too faint on this paper, so ordinary buttons get an outline. */
:is(.row, .notice > div, form, .sign-in, .recalls td, .waiting-list td, .list li) > :is(button, .button):not(.primary, .danger, .ghost) { box-shadow: inset 0 0 0 1px var(--input) }

/* Headings, figures and notices */
h1, h2, h3 { font-family: var(--font-heading); font-weight: 700; text-transform: uppercase; letter-spacing: .02em }
h1 { font-size: clamp(1.6rem, 4vw, 2.5rem); line-height: 1.05; overflow-wrap: anywhere }
.chapter { display: flex; flex-wrap: wrap; align-items: center; gap: 1rem; padding-bottom: 1rem; border-bottom: 4px double var(--ink) }
.chapter > hgroup { flex: 1 1 14rem; min-width: 0; overflow-wrap: anywhere }
.chapter > .row:empty { display: none }
.chapter-tab {
  display: grid; place-items: center; align-content: center; width: 4.25rem; height: 4.25rem;
  background: var(--ink); color: var(--card); font: 700 2.4rem/1 var(--font-heading);
}
.chapter-tab small { color: inherit; font-size: .7rem; text-transform: uppercase; letter-spacing: .12em }
.numbered { display: flex; gap: .75rem; padding-bottom: .3rem; border-bottom: 2px solid var(--ink); font-size: 1.3rem }
.numbered > span { color: var(--spot) }
.plate { display: grid; grid-template-rows: 1fr auto; min-width: 0; margin: 0; border: 1.5px solid var(--ink); background: var(--card) }
.plate > figcaption { margin: 0; padding: .5rem .75rem; border-top: 1px solid var(--ink); color: var(--ink); font-size: .875rem; overflow-wrap: anywhere }
.plate > figcaption > b { margin-right: .25rem; font: 700 1rem var(--font-heading) }
.notice { display: grid; grid-template-columns: auto 1fr; border: 1.5px solid var(--ink); background: var(--card) }
.notice > b { padding: .6rem .75rem; background: var(--ink); color: var(--card); font-family: var(--font-heading); text-transform: uppercase; letter-spacing: .08em }
.notice > div { min-width: 0; padding: .6rem .9rem; overflow-wrap: anywhere }
.notice > div > * + * { margin-top: .4rem }
.notice > div:has(> button) { display: flex; flex-wrap: wrap; align-items: center; justify-content: space-between; gap: .5rem 1rem }
.notice > div > button { margin: 0 }
.notice.is-caution > b { background: var(--signal); color: #1d1a16 }
.notice.is-warning { border-color: var(--spot) }
.notice.is-warning > b { background: var(--spot) }

.beside { display: grid; grid-template-columns: minmax(0, 1fr); gap: 1.5rem 2rem; margin-top: 1.75rem }
.stack > .beside { margin-top: 0; column-gap: 1rem }
.beside > section { align-content: start; min-width: 0 }
.procedure { margin: 0; padding-left: 1.5rem; font-size: 1rem }
.procedure li { margin: 0 0 .75rem; padding-left: .25rem }
.procedure li::marker { font-family: var(--font-heading); font-weight: 700 }
.latest { align-content: center; justify-content: center; font-size: 1.1rem; overflow-wrap: anywhere }
@media (min-width: 56rem) {
  .beside { grid-template-columns: minmax(0, 3fr) minmax(0, 2fr) }
}

/* Tables of records */
main th, main th button { font-family: var(--font-heading); font-size: .95rem; font-weight: 700; text-transform: uppercase; letter-spacing: .05em }
.class-cell, .kilos-cell { font: 700 1.15rem var(--font-heading) }
.holder { display: flex; align-items: center; gap: .75rem; white-space: normal; overflow-wrap: anywhere }
.holder > b { flex: none; min-width: 2.25rem; font: 700 1.6rem/1 var(--font-heading) }
.holder small { display: block; color: var(--muted-foreground) }
.class-tabs { display: flex; flex-wrap: wrap; gap: .4rem }
.class-tabs a { padding: .3rem .8rem; border: 1.5px solid var(--ink); background: var(--card); color: var(--ink); font: 700 1rem var(--font-heading); text-decoration: none }
.group-tabs > span { align-self: center; margin-left: .6rem; font: 700 1rem var(--font-heading) }
.group-tabs + .class-tabs { margin-top: .75rem }
.class-tabs a:is([aria-current], :hover) { background: var(--ink); color: var(--card) }
@media (min-width: 48rem) {
  .records table { table-layout: fixed }
  .records th:first-child { width: 8rem }
}
@media (max-width: 40rem) {
  .chapter-tab { width: 3.25rem; height: 3.25rem; font-size: 1.7rem }
  .chapter-tab small { font-size: .6rem; letter-spacing: .05em }
  nav a:has(> .to-do) { position: relative }
  .to-do { position: absolute; top: .1rem; left: calc(50% + .5rem) }
  [role=tablist] { flex-wrap: wrap; row-gap: 0 }
  .holder { display: block }
  .holder > b { display: block }
  .notice { grid-template-columns: 1fr }
  .notice > b { padding-block: .25rem }
}

/* The card's fields */
.field-pair { display: grid; grid-template-columns: repeat(auto-fit, minmax(max(13rem, 40%), 1fr)); gap: 1rem; align-items: start }
.attempts { display: grid; grid-template-columns: repeat(auto-fit, minmax(11rem, 1fr)); gap: .75rem }
.attempt { display: grid; gap: .4rem; align-content: start }
.attempt input:not([type=radio]) { font: 700 1.3rem var(--font-heading) }
fieldset:has(> .attempts) > legend { font: 700 1.05rem var(--font-heading); text-transform: uppercase }
.choice > legend { margin-bottom: .375rem; padding: 0 }
.choice > div { display: grid; grid-template-columns: 1fr 1fr; gap: .4rem }
.choice label { display: flex; align-items: center; gap: .4rem; min-height: 2rem; padding: 0 .6rem; border: 1px solid var(--border); background: var(--card); cursor: pointer }
.choice label:has(:checked) { border-color: var(--ink); box-shadow: inset 0 0 0 1px var(--ink); font-weight: 700 }
.choice .is-missed:has(:checked) { border-color: var(--spot); box-shadow: inset 0 0 0 1px var(--spot); color: var(--spot) }
form.beside { max-width: none; align-items: start; column-gap: 2.5rem }
.class-name { font-size: 1.4rem }
.group-name { margin: 0; padding-bottom: .2rem; border-bottom: 1.5px solid var(--ink); font-size: 1.05rem }
.workings { position: sticky; top: 5rem }
.stakes { margin: 0; padding: 0; list-style: none }
.stakes h4 { margin: 0 }
.stakes li:first-child { padding-top: 0 }
.stakes li { display: flex; flex-wrap: wrap; align-items: center; justify-content: space-between; gap: .2rem 1rem; margin: 0; padding: .6rem 0; border-bottom: 1px solid var(--border) }
.stakes p { flex-basis: 100%; overflow-wrap: anywhere }
.stamp {
  display: inline-block; padding: .1rem .5rem; border: 1.5px solid; color: var(--muted-foreground); white-space: nowrap;
  font: 700 .85rem var(--font-heading); text-transform: uppercase; letter-spacing: .07em;
}
.stamp:is(.is-record, .is-approved, .is-current) { color: light-dark(#1c6b38, #7fd89c) }
.stamp:is(.is-declined, .is-withdrawn, .is-recalled) { color: var(--spot) }
.stamp:is(.is-waiting, .is-former) { color: var(--ink) }
.stamp.is-caution { padding: 0 .3rem; border-color: var(--signal); background: var(--signal); color: #1d1a16; font-size: .75rem }
@media (max-width: 40rem) {
  .attempts { grid-template-columns: 1fr }
  .attempt { grid-template-columns: 7.5rem 1fr; align-items: start }
  .attempt > .choice { margin-top: 1.6rem }
}

/* The secretary's desk */
.claim-name { display: flex; flex-wrap: wrap; align-items: center; gap: .15rem .4rem }
dialog.recalling { text-align: start; white-space: normal; overflow-wrap: anywhere }

/* The waiting list has eleven columns. Where they don't fit, it's kept narrow enough to be cards. */
@media (width < 64rem) {
  .waiting-list { max-width: 36rem }
}
@media (width >= 64rem) {
  .waiting-list :is(th, td):not(:first-child) { padding-inline-start: 0 }
  .waiting-list th button { height: auto; padding-block: .3rem; font-size: .85rem; line-height: 1.1; letter-spacing: .02em; text-align: inherit; white-space: normal }
  .waiting-list td.wrap { min-width: 7.5rem; overflow-wrap: anywhere }
}
@media (64rem <= width < 76rem) {
  .waiting-list td { white-space: normal }
}
.review { align-items: start; column-gap: 2.5rem }
:is(.workings, .recalling) .notice { grid-template-columns: 1fr }
:is(.workings, .recalling) .notice > b { padding-block: .25rem }
.record-list ul { margin: .25rem 0 0; padding-left: 1.1rem; list-style: square; overflow-wrap: anywhere }
.recalls small { display: block; color: var(--muted-foreground) }
.record-list li { margin: .15rem 0 }

/* Signing in */
.columns > form.card { align-content: start }
.sign-in h1 { font-size: 1.8rem }
.sign-in { width: 100%; max-width: 24rem; margin-inline: auto }
.signed-out { visibility: hidden }
.sign-in-again { width: 26rem; border: 0; background: none; box-shadow: none }
.sign-in-again[open] { display: grid; gap: 1rem }
.sign-in-again > .row { order: -1 }
.sign-in-again::backdrop { background: var(--background) }
fieldset[name=code] { display: contents }

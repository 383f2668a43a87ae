@import "stet/look";

/* The look is a workshop manual's: ink on warm paper, ruled headings, part numbers, and one signal color. */
@palette { color: #b4430f; gray: warm; buttons: ink }

:root {
  --radius: 3px;
  --font-heading: "Avenir Next Condensed", "Roboto Condensed", "Arial Narrow", "Liberation Sans Narrow", sans-serif;
  --font-book: "Iowan Old Style", Charter, Georgia, "Liberation Serif", serif;
  --font-part: ui-monospace, Menlo, Consolas, "Liberation Mono", monospace;
  --hazard: repeating-linear-gradient(-45deg, #f2b705 0 8px, #26211c 8px 16px);
}

h1 { font-size: 2.25rem; font-weight: 700; line-height: 1.1; overflow-wrap: anywhere }
h2 { font: 700 1.5rem var(--font-heading) }
.shell > header { border-bottom: 3px solid var(--foreground) }
.brand { font-family: var(--font-heading); font-size: 1.15rem; line-height: 1; text-transform: uppercase; letter-spacing: .03em }
.eyebrow { font: 600 .75rem var(--font-part); letter-spacing: .08em; text-transform: uppercase; color: var(--primary-text) }
.address { text-transform: none; overflow-wrap: anywhere }
.slim { max-width: 28rem }

/* Numbered steps */
.procedure { display: grid; gap: 1rem; padding: 0; list-style: none; counter-reset: step }
.procedure > li { display: grid; grid-template-columns: auto 1fr; gap: .75rem; align-items: baseline; margin: 0 }
.procedure > li::before {
  counter-increment: step; content: counter(step);
  display: grid; place-items: center; width: 1.6rem; height: 1.6rem;
  border: 1.5px solid; border-radius: 50%; font: 700 .8rem var(--font-part);
}

/* Signing in */
.welcome {
  display: flex; flex-wrap: wrap; gap: 3rem 5rem; align-items: center; align-content: center; justify-content: center;
  min-height: 100dvh; padding: 2rem 1.25rem; background: var(--hazard) top / 100% 14px no-repeat, var(--sidebar);
}
.welcome > .stack:first-child { max-width: 28rem; font-size: 1.1rem }
.welcome h1 { padding-bottom: 1rem; border-bottom: 3px solid; font-size: clamp(2.25rem, 8vw, 3.5rem); line-height: 1; text-transform: uppercase }
.sign-in { width: 100%; max-width: 24rem }
.signed-out { visibility: hidden }
.sign-in-again { width: 26rem; border: 0; background: none; box-shadow: none }
.sign-in-again[open] { display: grid; gap: 1rem }
.sign-in-again > .row { order: -1 }
.sign-in-again::backdrop { background: var(--background) }
fieldset[name=code] { display: contents }

/* The manual's type */
cite { font-family: var(--font-book); font-size: 1.1em; font-style: italic }
span > cite + small { margin-inline-start: .3rem }
.part-number { font: .85rem var(--font-part); white-space: nowrap }
.tab-number { display: inline-block; min-width: 1.6em; margin-inline-end: .5em; padding: 0 .35em; background: var(--foreground); color: var(--background); text-align: center; print-color-adjust: exact }
.two-lines { display: grid; gap: .1rem; padding-block: .3rem; justify-items: start; text-align: start }
.two-lines small { color: var(--muted-foreground) }
.two-lines a { color: inherit; text-decoration: none }
.two-lines a:hover { color: var(--primary-text); text-decoration: underline }
section.ruled { display: grid; grid-template-columns: minmax(0, 1fr); align-content: start; gap: .75rem; padding-top: 0; border-top: 0; scroll-margin-top: 5rem }
section.ruled > * { margin: 0 }
section.ruled > header { display: flex; flex-wrap: wrap; gap: .25rem 1rem; align-items: center; padding-bottom: .4rem; border-bottom: 2px solid var(--foreground) }
section.ruled > header > * { margin: 0 }
section.ruled > header > h2 { flex: 1 1 auto }
@media (max-width: 40rem) {
  .parts-list td.card-top { flex: 1 1 100%; margin-inline: 0 }
  /* This keeps the words off the edge of a sealed row's tint, and the other rows in line with them. */
  .parts-list tbody tr { padding-inline: .75rem }
}

/* The table of contents, and the tabs along a chapter's edge */
.contents { margin-top: 2rem; columns: 26rem; column-gap: 3.5rem }
.contents section { margin-bottom: 2rem; break-inside: avoid }
.contents h2 { padding-bottom: .4rem; border-bottom: 2px solid }
.contents a { color: inherit; text-decoration: none }
.contents a:hover { color: var(--primary-text) }
.contents ol { margin: .5rem 0 0; padding: 0; list-style: none }
.contents li a { display: flex; gap: .75rem; align-items: baseline; padding-block: .25rem }
.contents small { margin-inline-start: .25rem; color: var(--muted-foreground) }
.leader { flex: 1; border-bottom: 2px dotted var(--border) }
.thumb-index { display: flex; gap: 3px; overflow-x: auto; border-bottom: 2px solid var(--foreground) }
.thumb-index a { padding: .4rem .9rem; background: var(--secondary); color: inherit; font: 600 1rem var(--font-heading); text-decoration: none; white-space: nowrap }
.thumb-index a[aria-current] { background: var(--foreground); color: var(--background) }

/* Forms, and notes in the margin */
.fields { display: grid; grid-template-columns: repeat(auto-fit, minmax(min(100%, 11rem), 1fr)); gap: 1rem; align-items: start }
@media (min-width: 60rem) { .fields.part { grid-template-columns: 3fr 1.5fr 1.5fr 2fr 2fr auto } }
label [role=combobox], label > :has([role=combobox]) { width: 100% }
.fields > button { align-self: end; justify-self: start }
.note { padding: .6rem .9rem; border-inline-start: 3px solid var(--foreground); background: var(--secondary); white-space: pre-line; overflow-wrap: anywhere }
.note b { margin-inline-end: .6rem; font: 700 .8rem var(--font-part); text-transform: uppercase }

/* Projects. Hazard tape marks whatever is sealed. */
.card.taped { padding-top: calc(1.25rem + 10px); background: var(--hazard) top / 100% 10px no-repeat, var(--card) }
.job-cards { display: grid; grid-template-columns: repeat(auto-fill, minmax(min(100%, 20rem), 1fr)); gap: 1rem }
.job-cards:empty { display: none }
.job-card { display: grid; gap: .6rem; align-content: start; justify-items: start; color: inherit; text-decoration: none; overflow-wrap: anywhere }
.job-card:hover { border-color: var(--foreground) }
.job-card > * { margin: 0 }
.panels { display: grid; grid-template-columns: repeat(auto-fit, minmax(min(100%, 28rem), 1fr)); gap: 1rem }
.panel { display: flex; flex-wrap: wrap; gap: 1rem; align-items: center }
.panel > svg { width: 2.25rem; height: 2.25rem }
.panel > div { flex: 1 1 14rem }
.panel :is(h2, p) { margin: 0 }
tr:has(.sealed) { --row-background: var(--warning-soft) }

/* The chart of promises. A track is twenty weeks long. */
.timeline { display: grid; gap: .35rem }
.timeline-row { display: grid; grid-template-columns: 9.5rem 1fr; gap: .75rem; align-items: center }
.standing { margin-inline-start: .5rem; color: var(--muted-foreground) }
.scale { display: grid; grid-auto-flow: column; grid-auto-columns: 1fr; font: .75rem var(--font-part); white-space: nowrap }
.scale span { padding-inline-start: .3rem; border-inline-start: 1px solid }
.track { position: relative; height: 1.6rem; border: 1px solid var(--input); background: linear-gradient(to right, transparent calc(100% - 1px), var(--border) 0) 0 / 5% 100%, var(--card) }
.track.unavailable { background: repeating-linear-gradient(-45deg, var(--accent) 0 4px, transparent 4px 8px) }
.track .bar { position: absolute; inset-block: 4px }
.track .bar.wanted { inset-block: -3px; pointer-events: none }
.bar.taken { background: var(--muted-foreground); outline: 1px solid var(--card) }
.bar.own { background: var(--success-mark); outline: 1px solid var(--card) }
.bar.wanted { border: 2px solid var(--chart-1); background: color-mix(in srgb, var(--chart-1) 12%, transparent) }
.legend { display: flex; flex-wrap: wrap; gap: .25rem 1.25rem; justify-content: end; max-width: none; margin: .25rem 0 0; color: var(--muted-foreground); font-size: .8rem }
.legend .bar { display: inline-block; width: 1.2rem; height: .7rem; margin-inline-end: .4rem }
@media (max-width: 40rem) { .timeline-row { grid-template-columns: 1fr; gap: .15rem } }

/* The desk */
@media (max-width: 40rem) { .stats { grid-template-columns: repeat(3, 1fr); gap: .75rem } }
@media (max-width: 40rem) { td:has(> .reasons) { flex: 1 1 100% } }
.looked-up { min-height: 1.6rem; margin: .4rem 0 0; overflow-wrap: anywhere }
.loan-statuses { display: grid; gap: .25rem; justify-items: start }
.row-buttons { display: flex; gap: .4rem; justify-content: end }

/* The planner, and the steps on a project's screen */
.planner, .borrow { max-width: none }
.candidate { display: flex; flex-wrap: wrap; gap: .25rem 1rem; align-items: center; margin-top: .5rem; padding-top: .75rem; border-top: 1px solid var(--border) }
.candidate label { flex: 1 1 16rem }

/* The printed account */
.sheet { --background: var(--card); display: grid; grid-template-columns: minmax(0, 1fr); gap: 1.5rem; width: 100%; max-width: 52rem; margin-inline: auto; padding: clamp(1rem, 5vw, 3rem); border: 1px solid var(--input); background: var(--card) }
.sheet > * { max-width: none; margin: 0 }
.title-block { display: grid; grid-template-columns: repeat(auto-fit, minmax(9rem, 1fr)); gap: 0; border: solid var(--foreground); border-width: 1px 0 0 1px }
.title-block > div { display: block; padding: .5rem .75rem; border: solid var(--foreground); border-width: 0 1px 1px 0; overflow-wrap: anywhere }
.title-block dt { font: .7rem var(--font-part); text-transform: uppercase }
.title-block dd { margin: 0; font-weight: 600 }
.title-block dd.address { font-size: .85rem; font-weight: 400 }
.seal-line { display: flex; gap: .6rem; align-items: center; justify-content: center; padding: .6rem; border-block: 3px double; font: 700 .85rem var(--font-part); text-transform: uppercase }
@media print {
  :root { --background: white; --card: white }
  .screen-only, .shell > header { display: none }
  .sheet { display: block; max-width: none; padding: 0; border: 0 }
  .sheet > * + * { margin-top: 1.5rem }
}

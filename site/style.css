@import "stet/look";

/* The look is a workshop manual's: ink on warm paper, ruled headings, part numbers, and one signal color. */
@palette { color: #b4430f; gray: warm; buttons: ink }

:root {
  --radius: 3px;
  --font-heading: "Avenir Next Condensed", "Roboto Condensed", "Arial Narrow", "Liberation Sans Narrow", sans-serif;
  --font-book: "Iowan Old Style", Charter, Georgia, "Liberation Serif", serif;
  --font-part: ui-monospace, Menlo, Consolas, "Liberation Mono", monospace;
  --hazard: repeating-linear-gradient(-45deg, #f2b705 0 8px, #26211c 8px 16px);
}

h1 { font-size: 2.25rem; font-weight: 700; line-height: 1.1; overflow-wrap: anywhere }
h2 { font-size: 1.35rem; font-weight: 700 }
.shell > header { border-bottom: 3px solid var(--foreground) }
.brand { font-family: var(--font-heading); font-size: 1.15rem; text-transform: uppercase; letter-spacing: .03em }
.eyebrow { font: 600 .75rem var(--font-part); letter-spacing: .08em; text-transform: uppercase; color: var(--primary-text) }
.slim { max-width: 28rem }

/* Numbered steps */
.procedure { display: grid; gap: 1rem; padding: 0; list-style: none; counter-reset: step }
.procedure > li { display: grid; grid-template-columns: auto 1fr; gap: .75rem; align-items: baseline; margin: 0 }
.procedure > li::before {
  counter-increment: step; content: counter(step);
  display: grid; place-items: center; width: 1.6rem; height: 1.6rem;
  border: 1.5px solid; border-radius: 50%; font: 700 .8rem var(--font-part);
}

/* Signing in */
.welcome {
  display: flex; flex-wrap: wrap; gap: 3rem 5rem; align-items: center; align-content: center; justify-content: center;
  min-height: 100dvh; padding: 2rem 1.25rem; background: var(--hazard) top / 100% 14px no-repeat, var(--sidebar);
}
.welcome > .stack:first-child { max-width: 28rem; font-size: 1.1rem }
.welcome h1 { padding-bottom: 1rem; border-bottom: 3px solid; font-size: clamp(2.25rem, 8vw, 3.5rem); line-height: 1; text-transform: uppercase }
.sign-in { width: 100%; max-width: 24rem }
.signed-out { visibility: hidden }
.sign-in-again { width: 26rem; border: 0; background: none; box-shadow: none }
.sign-in-again[open] { display: grid; gap: 1rem }
.sign-in-again > .row { order: -1 }
.sign-in-again::backdrop { background: var(--background) }
fieldset[name=code] { display: contents }

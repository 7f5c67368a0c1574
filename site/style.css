@import "stet/look";

@palette { color: #b23a2c; gray: warm }

:root {
  --font-sans: "Iowan Old Style", Charter, Georgia, "Liberation Serif", serif;
  --font-heading: var(--font-sans);
  --font-size: 1rem;
  --ink: #2b2018;
  --faded: #6f5d47;
  --paper: #f8efd9;
  --rule: #dccba5;
  --tape: #fbcb32;
  --red: #b23a2c;
  --green: #2c6b45;
  --wood: #2a1c15;
  --lamplight: #d9c29a;
}

/* The hall is boarded, and lit by one lamp over the stage. */
body {
  background:
    radial-gradient(70rem 40rem at 40% 8rem, #8a552b66, transparent),
    repeating-linear-gradient(90deg, transparent 0 118px, #0003 0 120px),
    var(--wood);
}

/* The hall is only as wide as lets the picture and the tape share a short window. */
.hall { max-width: clamp(63rem, (100dvh - 20.5rem) * 1.77 + 29rem, 92rem); min-height: 100dvh; margin-inline: auto; padding: 0.6rem 1.25rem 2rem; color: var(--paper); background: none }
p, h1, h2, h3, dl, ul, ol { margin-block: 0 }

/* The look's controls and tables take their colors from the paper. */
.paper, dialog { --background: var(--paper); --card: var(--paper); --secondary: #e9dbb8; --muted: #efe3c4; --accent: #e9dbb8; --border: var(--rule) }

.paper { padding: 1rem 1.25rem; border-radius: 10px; color: var(--ink); background: var(--paper); box-shadow: 0 4px 14px #0006 }
.eyebrow { color: var(--red); font-size: 0.8rem; font-weight: 700; letter-spacing: 0.09em; text-transform: uppercase }

.banner { display: flex; flex-wrap: wrap; align-items: center; gap: 0.4rem 1.5rem; margin-bottom: 0.7rem }
.banner hgroup { flex: 1 1 auto }
.banner h1 { font-size: 2rem; font-weight: 700; line-height: 1.1 }
.banner h1 em { border-right: 5px solid #9a9a9a; border-radius: 2px; padding: 0 0.2em 0 0.45em; color: var(--ink); background: var(--tape); letter-spacing: 0.3em; font-style: normal }
.banner hgroup p { margin: 0; color: var(--lamplight); font-style: italic }

.scores { display: flex; gap: 1.5rem; text-align: center }
.scores dt { color: var(--lamplight); font-size: 0.75rem; letter-spacing: 0.09em; text-transform: uppercase }
.scores dd { margin: 0; font-size: 1.6rem; font-weight: 700; line-height: 1.1 }
#applause { color: var(--tape) }

.tools { display: flex; gap: 0.4rem }
.tools button { display: flex; align-items: center; gap: 0.4rem; padding: 0.4rem 0.7rem; border: 1px solid #d9c29a55; border-radius: 8px; color: var(--paper); white-space: nowrap }
.tools button:hover:enabled { background: #fff2 }

.contest {
  display: grid;
  grid-template: "stage side" auto "lectern side" auto "yarn side" 1fr / minmax(0, 1fr) 25rem;
  align-items: start;
  gap: 0.75rem 1.25rem;
}
.stage { grid-area: stage; overflow: hidden; border: 5px solid #7a4a28; border-radius: 10px; box-shadow: 0 4px 14px #0006 }
.lectern { grid-area: lectern }
.yarn { grid-area: yarn }
.sidelines { grid-area: side; display: grid; gap: 0.75rem }

/* A toast has a pale box, and would otherwise take the hall's cream. */
.toast { color: var(--ink) }

dialog { color: var(--ink); background: var(--paper) }
dialog > header { display: flex; align-items: center; justify-content: space-between; gap: 1rem }

/* In one column, the question comes just before the answers, and the slate after them. */
@media (width < 62rem) {
  .contest { display: flex; flex-direction: column; align-items: stretch; gap: 0.6rem; max-width: 40rem; margin-inline: auto }
  .sidelines { display: contents }
  .lectern { order: 1 }
  .ledger, .yarn { order: 3 }
}

@media (width < 40rem) {
  .hall { padding-inline: 0.6rem }
  .paper { padding: 0.75rem 0.9rem }
  .banner { gap: 0.2rem 0.6rem; margin-bottom: 0.5rem }
  .banner h1 { font-size: 1.35rem }
  .banner hgroup { flex-basis: 12rem }
  .banner hgroup p { font-size: 0.75rem }
  .scores { order: 1; flex-wrap: wrap; gap: 0 0.75rem; justify-content: center; width: 100% }
  .scores div { display: flex; align-items: baseline; gap: 0.4rem }
  .scores dd { font-size: 1.15rem }
  .tools span { position: absolute; width: 1px; overflow: hidden; clip-path: inset(50%) }
  .tools button { padding: 0.6rem }
}

/* On a phone the picture stays in view while the tape is pulled. */
@media (width < 40rem) and (height > 40rem) {
  .stage { position: sticky; top: 0; z-index: 2 }
  html { scroll-padding-top: 60vw }
}

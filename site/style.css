@import "stet/look";

@palette { color: #b23a2c; gray: warm }

:root {
  --font-sans: "Iowan Old Style", Charter, Georgia, "Liberation Serif", serif;
  --font-heading: var(--font-sans);
  --font-size: 1rem;
  --ink: #2b2018;
  --faded: #6f5d47;
  --paper: #f8efd9;
  --rule: #dccba5;
  --tape: #fbcb32;
  --red: #b23a2c;
  --green: #2c6b45;
  --wood: #2a1c15;
  --lamplight: #d9c29a;
}

/* The hall is boarded, and lit by one lamp over the stage. */
body {
  background:
    radial-gradient(70rem 40rem at 40% 8rem, #8a552b66, transparent),
    repeating-linear-gradient(90deg, transparent 0 118px, #0003 0 120px),
    var(--wood);
}

.hall { max-width: 80rem; min-height: 100dvh; margin-inline: auto; padding: 0.6rem 1.25rem 2rem; color: var(--paper); background: none }
p, h1, h2, h3, dl, ul, ol { margin-block: 0 }

.paper { padding: 1rem 1.25rem; border-radius: 10px; color: var(--ink); background: var(--paper); box-shadow: 0 4px 14px #0006 }
.eyebrow { color: var(--red); font-size: 0.8rem; font-weight: 700; letter-spacing: 0.09em; text-transform: uppercase }

.banner { display: flex; flex-wrap: wrap; align-items: center; gap: 0.4rem 1.5rem; margin-bottom: 0.7rem }
.banner hgroup { flex: 1 1 auto }
.banner h1 { font-size: 2rem; font-weight: 700; line-height: 1.1 }
.banner h1 em { padding: 0 0.2em 0 0.45em; color: var(--ink); background: var(--tape); letter-spacing: 0.3em; font-style: normal }
.banner p { margin: 0; color: var(--lamplight); font-style: italic }

.scores { display: flex; gap: 1.5rem; text-align: center }
.scores dt { color: var(--lamplight); font-size: 0.75rem; letter-spacing: 0.09em; text-transform: uppercase }
.scores dd { margin: 0; font-size: 1.6rem; font-weight: 700; line-height: 1.1 }
#applause { color: var(--tape) }

.tools { display: flex; gap: 0.4rem }
.tools button { display: flex; align-items: center; gap: 0.4rem; padding: 0.4rem 0.7rem; border: 1px solid #d9c29a55; border-radius: 8px; color: var(--paper); white-space: nowrap }
.tools button:hover:enabled { background: #fff2 }

.contest {
  display: grid;
  grid-template: "stage bench" auto "lectern bench" 1fr "yarn ledger" auto / minmax(0, 1fr) 25rem;
  align-items: start;
  gap: 0.75rem 1.25rem;
}
.stage { grid-area: stage; overflow: hidden; border: 5px solid #7a4a28; border-radius: 10px; box-shadow: 0 4px 14px #0006 }
.lectern { grid-area: lectern }

dialog { color: var(--ink); background: var(--paper) }
dialog > header { display: flex; align-items: center; justify-content: space-between; gap: 1rem }

/* In one column, the picture stays in view while the tape is pulled. */
@media (width < 62rem) {
  .contest { grid-template: "stage" "bench" "lectern" "ledger" "yarn" / minmax(0, 1fr); max-width: 44rem; margin-inline: auto }
}

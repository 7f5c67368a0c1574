.gazette { display: grid; gap: 1rem; padding: 1.25rem clamp(1rem, 3vw, 2.5rem) 2rem; border-radius: 3px }

header { text-align: center }
.masthead { font-size: clamp(1.4rem, 3vw, 2rem); font-style: italic; font-weight: 700 }
.dateline { display: flex; justify-content: space-between; gap: 1rem; padding: 0.15rem 0; border-top: 4px double; border-bottom: 1px solid; font-size: 0.75rem; letter-spacing: 0.08em; text-transform: uppercase }
h2 { margin: 0.8rem 0 0.3rem; outline: none; scroll-margin-top: 100vh; font-size: clamp(1.6rem, 4vw, 3rem); font-weight: 700; line-height: 1.1; text-transform: uppercase }
.standfirst { font-size: 1.2rem }
.standfirst b { color: var(--red) }
.part { margin-block: 0.8rem -0.5rem; font-size: 0.9rem }
.prizes { display: flex; flex-wrap: wrap; justify-content: center; gap: 0.4rem; margin-top: 0.6rem }

.figures { display: flex; flex-wrap: wrap; justify-content: space-evenly; gap: 0.6rem 1.5rem; padding: 0.6rem 0; border-block: 1px solid; text-align: center }
dt { color: var(--faded); font-size: 0.75rem; letter-spacing: 0.09em; text-transform: uppercase }
dd { margin: 0 }
.figure { font-size: 1.7rem; font-weight: 700; line-height: 1.15 }
.change { color: var(--faded); font-size: 0.9rem; font-style: italic }
.change.up { color: var(--green) }

.actions { display: flex; flex-wrap: wrap; justify-content: center; gap: 0.6rem }

.chapters { display: grid; grid-template-columns: repeat(auto-fit, minmax(min(26rem, 100%), 1fr)); gap: 1.5rem 2rem }
.plate { overflow: visible; border: 2px solid var(--ink); border-radius: 0 }

/* The buttons go beside the chapter's title, since a tag may be in any corner of the picture. */
.plate :global(.zoomable-buttons) { inset: calc(100% + 0.4rem) -2px auto auto }
h3 { margin-top: 0.3rem; font-size: 1.3rem; font-weight: 700; line-height: 2.25rem }

@media (width < 40rem) {
  .dateline :nth-child(2) { display: none }
}

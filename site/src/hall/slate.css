.slate { padding: 0.55rem 0.8rem; border: 5px solid #7a4a28; border-radius: 8px; color: #eef3ea; background: #24352f }

.working { margin-bottom: 0.4rem; padding-bottom: 0.4rem; border-bottom: 1px dashed #fff4 }
.total { display: flex; justify-content: space-between; gap: 1rem }
.total b { font-size: 1.1rem; white-space: nowrap }

.factors { display: flex; flex-wrap: wrap; gap: 0.2rem 0.3rem }
.factor { display: grid; grid-template: auto 1fr / auto auto; column-gap: 0.3rem; text-align: center }
.factor b { font-size: 1.2rem; line-height: 1.2 }
.factor small { grid-column: 2; max-width: 4.6rem; color: inherit; font-size: 0.72rem; line-height: 1.1; opacity: 0.9 }
.sign { color: #eef3ea; font-size: 1.1rem; line-height: 1.3 }
.yours { color: var(--tape) }
.sly { color: #a9dcff }

.verdict { color: #ffb3a3; font-style: italic }
.verdict.settled { color: #b4e8a4 }
.verdict small { display: block; color: #c5d0c4; font-size: 0.75rem }

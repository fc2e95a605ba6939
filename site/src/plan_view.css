.plan { margin-top: 1.5rem; display: grid; gap: 2rem; align-items: start }
figure { margin: 0 }
figcaption { margin-top: 0.5rem; font-size: 0.8rem; text-align: center }

@media screen and (min-width: 56rem) {
  .plan { grid-template-columns: minmax(0, 6fr) minmax(0, 5fr) }
  figure { position: sticky; top: 4.5rem }
}

@media print { figure { max-width: 11cm } }

.degrees { white-space: nowrap }

.sheet { display: grid; gap: 1.25rem }
.shelf { break-inside: avoid }
.shelf-heading { display: flex; align-items: baseline; justify-content: space-between; gap: 1rem; padding-bottom: 0.3rem; border-bottom: 1px solid var(--border) }
ul { margin: 0.35rem 0 0; padding: 0; list-style: none }
li { --picture-size: 1.6rem; display: flex; flex-wrap: wrap; align-items: center; gap: 0 0.6rem; min-height: 2rem; margin: 0; padding-block: 0.2rem }
.words { display: flex; flex: 1; flex-wrap: wrap; align-items: baseline; gap: 0 0.5rem }

/* It has a line to itself, since on a phone the badges leave little room beside the name. */
.firing { flex-basis: 100%; padding-inline-start: calc(var(--picture-size) + 0.6rem); color: var(--muted-foreground) }
.note { flex-basis: 100%; font-style: italic }

.plan { margin-top: 1.5rem; display: grid; gap: 2rem; align-items: start }
figure { margin: 0 }
figcaption { margin-top: 0.5rem; font-size: 0.8rem; text-align: center }

@media screen and (min-width: 56rem) {
  .plan { grid-template-columns: minmax(0, 6fr) minmax(0, 5fr) }
  figure { position: sticky; top: 4.5rem }
}

@media print { figure { max-width: 11cm } }

.sheet { display: grid; gap: 1.25rem }
.shelf { break-inside: avoid }
.shelf-heading { display: flex; align-items: baseline; justify-content: space-between; gap: 1rem; padding-bottom: 0.3rem; border-bottom: 1px solid var(--border) }
ul { margin: 0.35rem 0 0; padding: 0; list-style: none }
li { --picture-size: 1.6rem; display: flex; align-items: center; gap: 0.6rem; min-height: 2rem; margin: 0 }
.words { display: flex; flex: 1; flex-wrap: wrap; align-items: baseline; gap: 0 0.5rem }
.note { flex-basis: 100%; font-style: italic }

.pot { display: flex; flex-direction: column; gap: 0.6rem; margin: 0; padding: 1rem }
.pot > *, .heading p { margin-block: 0 }
.heading { --picture-size: 3.25rem; display: flex; align-items: center; gap: 0.9rem }
.measures, .firing, .fired-at, .note, .progress, .why { font-size: 0.875rem }
.progress { display: flex; flex-wrap: wrap; align-items: center; gap: 0.6rem }
.note { font-style: italic }
.pot > .buttons { --gap: 0.25rem; margin-top: auto }

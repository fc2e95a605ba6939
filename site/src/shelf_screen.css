.pot-name { --picture-size: 1.75rem; display: flex; align-items: center; gap: 0.6rem; text-align: start }
.why { display: block; margin-top: 0.15rem }
.stats { margin-bottom: 1.5rem }

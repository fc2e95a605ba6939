.choices { display: flex; flex-wrap: wrap; gap: 0.25rem }
.choices label { display: block; position: relative; padding: 0.3rem; border: 2px solid transparent; border-radius: var(--radius) }
.choices label:hover { background: var(--muted) }
.choices label:has(:checked) { border-color: var(--primary) }
.choices label:has(:focus-visible) { outline: 2px solid var(--ring); outline-offset: 1px }
.choices input { position: absolute; inset: 0; width: 100%; height: 100%; margin: 0; opacity: 0; cursor: pointer }
.swatch { display: block; width: 1.5rem; height: 1.5rem; border: 1px solid #0004; border-radius: 50% }

.firing { display: grid; gap: 0.5rem }
.presets { display: flex; flex-wrap: wrap; gap: 0.35rem }
.presets [aria-pressed=true] { background: var(--primary); color: var(--primary-foreground) }

@media (max-width: 30rem) {
  .choices { --picture-size: 1.6rem; gap: 0 }
  .choices label { padding: 0.1rem }
}

@import "stet/look";

/* The build works out the page's colors from this terracotta. */
@palette { color: #b04a26; gray: warm }

:root {
  --radius: 0.7rem;
  --font-heading: "Iowan Old Style", "Palatino Linotype", Palatino, Georgia, serif;
}

/* Whatever people type may have no spaces to break at. */
body { overflow-wrap: anywhere }

.short-form { max-width: 30rem }
.pot-cards { display: grid; grid-template-columns: repeat(auto-fill, minmax(min(21rem, 100%), 1fr)); gap: 1rem; padding: 0; list-style: none }
.form-dialog { width: 35rem }
.field-row { display: grid; grid-template-columns: repeat(auto-fit, minmax(7rem, 1fr)); gap: 0.75rem }

.pot-picture { display: block; flex: none; width: var(--picture-size, 2.4rem); height: var(--picture-size, 2.4rem) }
.pot-outline { fill-rule: evenodd; stroke: light-dark(#0006, #fff5); stroke-linejoin: round; vector-effect: non-scaling-stroke }

.sign-in { width: 100%; max-width: 24rem; margin-inline: auto }
.signed-out { visibility: hidden }
.sign-in-again { width: 26rem; border: 0; background: none; box-shadow: none }
.sign-in-again[open] { display: grid; gap: 1rem }
.sign-in-again > .row { order: -1 }
.sign-in-again::backdrop { background: var(--background) }
fieldset[name=code] { display: contents }

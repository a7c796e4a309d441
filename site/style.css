@import "stet/look";

@palette { color: #24507f; gray: warm }

/* Heavy loads are steel and bulky ones are cardboard, wherever they appear. */
:root {
  --heavy: light-dark(#24507f, #7fb0e6);
  --bulky: light-dark(#e3a13b, #e0a851);
}

/* The frame */
.logo { width: 2rem; height: 1.5rem; flex: none }
.logo-heavy { fill: var(--heavy) }
.logo-bulky { fill: var(--bulky) }
.account-link { display: flex; align-items: center; gap: .5rem; color: inherit; text-decoration: none }
.account-link .wide-only { max-width: 12rem; overflow: hidden; text-overflow: ellipsis; white-space: nowrap }

/* Parts that several screens use */
.tiles { display: grid; grid-template-columns: repeat(auto-fill, minmax(min(100%, 20rem), 1fr)); gap: 1rem; padding: 0; list-style: none }
.with-icon { display: inline-flex; align-items: center; gap: .4em }
.with-icon svg { flex: none }
.field-pair { display: grid; grid-template-columns: 1fr 1fr; gap: 1rem; align-items: start }
.facts { display: flex; flex-wrap: wrap; gap: .75rem 2rem; margin: 0 }
.facts dt { color: var(--muted-foreground); font-size: .85em; font-weight: 400 }
.facts dd { margin: 0; font-weight: 600; font-variant-numeric: tabular-nums }
.card h2, .card h3 { margin: 0; font-size: 1.05rem; overflow-wrap: anywhere }

/* Routes */
.route-title { display: flex; align-items: center; gap: .75rem }
.route-title > div { flex: 1; min-width: 0 }
.mode { display: grid; place-items: center; flex: none; width: 2.5rem; height: 2.5rem; border-radius: var(--radius); background: var(--muted); color: var(--primary-text); font-size: 1.2rem }

/* Signing in */
.sign-in { width: 100%; max-width: 24rem; margin-inline: auto }
.signed-out { visibility: hidden }
.sign-in-again { width: 26rem; border: 0; background: none; box-shadow: none }
.sign-in-again[open] { display: grid; gap: 1rem }
.sign-in-again > .row { order: -1 }
.sign-in-again::backdrop { background: var(--background) }
fieldset[name=code] { display: contents }

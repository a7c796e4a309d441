@import "stet/look";

@palette { color: #24507f; gray: warm }

/* Heavy loads are steel and bulky ones are cardboard, wherever they appear. */
:root {
  --heavy: light-dark(#24507f, #7fb0e6);
  --bulky: light-dark(#e3a13b, #e0a851);
  --saved: light-dark(#2f9461, #5cc48e);
}

/* The frame */
.logo { width: 2rem; height: 1.5rem; flex: none }
.logo-heavy { fill: var(--heavy) }
.logo-bulky { fill: var(--bulky) }
.account-link { display: flex; align-items: center; gap: .5rem; color: inherit; text-decoration: none }
.account-link .wide-only { max-width: 12rem; overflow: hidden; text-overflow: ellipsis; white-space: nowrap }

/* Parts that several screens use */
.tiles { display: grid; grid-template-columns: repeat(auto-fill, minmax(min(100%, 20rem), 1fr)); gap: 1rem; padding: 0; list-style: none }
.with-icon { display: inline-flex; align-items: center; gap: .4em; vertical-align: top }
.with-icon svg { flex: none }
.note { white-space: pre-line; overflow-wrap: anywhere }
.field-pair { display: grid; grid-template-columns: 1fr 1fr; gap: 1rem; align-items: start }
.facts { display: flex; flex-wrap: wrap; gap: .75rem 2rem; margin: 0 }
.facts dt { color: var(--muted-foreground); font-size: .85em; font-weight: 400 }
.facts dd { margin: 0; font-weight: 600; font-variant-numeric: tabular-nums }
.card h2, .card h3 { margin: 0; font-size: 1.05rem; overflow-wrap: anywhere }
dialog > h2:has(+ form), .card dialog > h2:has(+ form) { margin-bottom: 1rem; font-size: 1.15rem }
.stats { margin-bottom: 2rem }
.badge.paired { margin-inline-start: .25rem }

/* Routes */
.route-title { display: flex; align-items: center; gap: .75rem }
.route-title > div { flex: 1; min-width: 0 }
.mode { display: grid; place-items: center; flex: none; width: 2.5rem; height: 2.5rem; border-radius: var(--radius); background: var(--muted); color: var(--primary-text); font-size: 1.2rem }

/* Loads */
.badge.heavy { background: color-mix(in srgb, var(--heavy) 16%, transparent); color: var(--heavy) }
.badge.bulky { background: color-mix(in srgb, var(--bulky) 24%, transparent); color: light-dark(#744a06, #f0c684) }
.load-card { position: relative; --gap: .6rem }
.load-card .meta > :first-child { flex-basis: 100% }
.load-card:hover { border-color: var(--primary) }
.load-card h3 a { color: inherit; text-decoration: none }
.load-card h3 a::after { content: ""; position: absolute; inset: 0 }
.load-card .button { position: relative; flex: none }
.outlook > div, .amounts { display: grid; align-content: start; gap: .1rem }
.amounts { text-align: end; font-variant-numeric: tabular-nums }
.outlook .status { white-space: normal }
.outlook .amounts { white-space: nowrap }
.outlook { display: flex; justify-content: space-between; gap: 1rem; margin-top: auto; padding-top: .75rem; border-top: 1px solid var(--border) }
.title-row { display: flex; align-items: start; justify-content: space-between; gap: .75rem }
.title-row .badge { flex: none }
hgroup .meta { max-width: none; margin-top: .5rem }
.meta { display: flex; flex-wrap: wrap; gap: .25rem 1.25rem; margin: 0; color: var(--muted-foreground); font-size: .92em }
.with-aside { display: grid; grid-template-columns: minmax(0, 1fr) 22rem; gap: 1.5rem; align-items: start }
.with-aside > aside { position: sticky; top: 5rem }
.cartons { padding-block: .25rem }
.cartons[open] { padding-bottom: 1rem }
.cartons .field-pair { gap: .5rem; margin-bottom: .75rem }
.cartons .three { grid-template-columns: repeat(3, 1fr) }
.price { margin: 0; font-size: 1.75rem; font-weight: 650; letter-spacing: -.02em; line-height: 1.15; font-variant-numeric: tabular-nums }
p.alert { max-width: none }
h1, .alert, dialog :is(h2, p) { overflow-wrap: anywhere }
@media (max-width: 60rem) {
  .with-aside { grid-template-columns: minmax(0, 1fr) }
  .with-aside > aside { position: static }
  .summary-first > aside { order: -1 }
}

/* Bars that compare weights. Stripes are weight that's paid for and not used, or that's saved. */
.bars { display: grid; gap: .6rem; margin: 0; font-size: .875rem }
.bar-row { display: grid; grid-template-columns: 1fr auto; gap: .2rem 1rem }
.bar-row dt { color: var(--muted-foreground); font-weight: 400 }
.bar-row dd { margin: 0; font-variant-numeric: tabular-nums }
.bar-row.billed :is(dt, dd) { color: var(--foreground); font-weight: 600 }
.bar { grid-column: 1 / -1; display: flex; height: .8rem; border-radius: 3px; overflow: hidden }
.bar > span { transition: width .25s }
.bar .heavy { background: var(--heavy) }
.bar .bulky { background: var(--bulky) }
.bar .balanced { background: var(--muted-foreground) }
.bar .unused { background: repeating-linear-gradient(135deg, var(--border) 0 3px, transparent 3px 6px) }
.bar .saved { background: repeating-linear-gradient(135deg, var(--saved) 0 2px, transparent 2px 5px) }
.bar, .swatch { print-color-adjust: exact }

/* Partners and bills */
.cards { display: grid; gap: 1rem; margin: 0; padding: 0; list-style: none }
.partner-top { display: grid; grid-template-columns: auto minmax(0, 1fr) auto; gap: .5rem 1rem; align-items: start }
.partner-top .about { display: grid; gap: .3rem }
.rank { display: grid; place-items: center; min-width: 2rem; height: 2rem; border-radius: 1rem; background: var(--muted); font-weight: 650 }
.left-out { padding: .6rem 1rem; border: 1px dashed var(--border); border-radius: var(--radius); text-align: center }
.card.has-offer { border-color: var(--bulky); box-shadow: 0 0 0 1px var(--bulky) }
.decision { display: flex; flex-wrap: wrap; align-items: center; justify-content: end; gap: .5rem }
.decision > p { flex: 1 1 14rem; max-width: none; margin: 0; white-space: normal }
.workings { display: grid; gap: .9rem; padding-top: .5rem }
.bill { width: 100%; margin: 0; font-variant-numeric: tabular-nums }
.bill :is(th, td):not(:first-child) { text-align: end; white-space: nowrap }
.bill tbody th { color: inherit; font-weight: 400; white-space: normal; overflow-wrap: anywhere }
.bill tfoot :is(th, td) { color: inherit; font-weight: 650 }
.swatch { display: inline-block; width: .7em; height: .7em; margin-inline-end: .5em; border-radius: 2px }
.swatch.heavy { background: var(--heavy) }
.swatch.bulky { background: var(--bulky) }
@media (max-width: 40rem) {
  .partner-top { grid-template-columns: auto minmax(0, 1fr) }
  .partner-top .amounts { grid-column: 2; text-align: start }
  .decision p.status { flex-basis: 100% }
  .bill { font-size: .8rem }
  .bill :is(th, td) { padding-inline: .25rem }
}

/* Shipments and the desk */
.parties { display: grid; grid-template-columns: repeat(auto-fit, minmax(min(100%, 15rem), 1fr)); gap: 1rem }
.party { display: grid; align-content: start; gap: .3rem; padding: .25rem 0 .25rem .9rem; border-inline-start: 4px solid var(--heavy) }
.party.bulky { border-color: var(--bulky) }
.party p { margin: 0 }
.party .email { overflow-wrap: anywhere }
.sizes table { min-width: 0 }
.sizes .figure { display: inline-block }
.sizes dialog { text-align: start; white-space: normal }
.meta:has(.stage) { align-items: center }
.owing { margin: 0; font-size: .92em }
.next-step > p { margin: 0; white-space: normal; overflow-wrap: anywhere }

/* Updates */
nav a:has(.count) { position: relative }
.count { min-width: 1.25rem; padding-inline: .3rem; border-radius: 1rem; background: var(--bulky); color: #241703; font-size: .75rem; font-weight: 700; line-height: 1.25rem; text-align: center }
@media (max-width: 40rem) { nav .count { position: absolute; top: 0; inset-inline-start: 55% } }
.update a { color: inherit; text-decoration: none; overflow-wrap: anywhere }
.update a:hover { text-decoration: underline }
.update.unread a { font-weight: 600 }

/* A visitor's page */
.welcome { display: grid; grid-template-columns: minmax(0, 1fr) 23rem; grid-template-rows: auto auto 1fr; gap: 2rem 3rem; align-items: start; max-width: 72rem; margin-inline: auto; padding: 2.5rem 1.5rem }
.welcome .sign-in { grid-area: 1 / 2 / 3; margin-top: 3rem }
.welcome .example { grid-area: 2 / 1 / 4 }
.welcome .steps { grid-area: 3 / 2 }
.pitch .brand { display: flex; align-items: center; gap: .6rem; font-size: 1.1rem; font-weight: 700 }
.pitch h1 { margin-block: 1.5rem .75rem; font-size: clamp(1.9rem, 4vw, 2.75rem); line-height: 1.1 }
.lead { color: var(--muted-foreground); font-size: 1.1rem }
.example .title-row { flex-wrap: wrap; align-items: center }
.steps { display: grid; gap: 1rem; margin: 0; color: var(--muted-foreground) }
.steps strong { display: block; color: var(--foreground) }
@media (max-width: 60rem) {
  .welcome { display: flex; flex-direction: column; align-items: stretch; padding: 1.5rem 1rem }
  .welcome .sign-in { max-width: none; margin-top: 0 }
}

/* Signing in */
.sign-in { width: 100%; max-width: 24rem; margin-inline: auto }
.signed-out { visibility: hidden }
.sign-in-again { width: 26rem; border: 0; background: none; box-shadow: none }
.sign-in-again[open] { display: grid; gap: 1rem }
.sign-in-again > .row { order: -1 }
.sign-in-again::backdrop { background: var(--background) }
fieldset[name=code] { display: contents }

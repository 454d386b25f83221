@import "stet/look";

@palette { color: #1d4e89; gray: cool }

/* Planned installations are blue and storm spares are amber, on every screen. */
:root {
  --planned: light-dark(#2f6db5, #6aa5e8);
  --spares: light-dark(#d98a0b, #f0b04a);
  --night: #0f2440;
}

/* ## Signing in */
.lobby { display: grid; min-height: 100dvh; grid-template-columns: 1fr 1fr }
.lobby > aside {
  display: grid; align-content: center; gap: 1.75rem; padding: clamp(1.5rem, 6vw, 5rem);
  color: #e6eef9; background: radial-gradient(circle at 15% 0, #27578f, var(--night) 70%);
}
.lobby > main { align-self: center; width: 100% }
.lobby-brand { display: flex; align-items: center; gap: .6rem; font-size: 1.15rem; font-weight: 600 }
.lobby-brand svg { width: 1.75rem; height: 1.75rem; color: #f0b04a }
.lobby-pitch { max-width: 30rem; font-size: clamp(1.4rem, 2.8vw, 2.3rem); font-weight: 650; line-height: 1.2 }
.lobby ol { display: grid; gap: .6rem; max-width: 30rem; font-size: 1rem }
.lobby li::marker { color: #f0b04a; font-weight: 600 }
@media (max-width: 48rem) {
  .lobby { grid-template-columns: 1fr; align-content: start }
  .lobby ol { display: none }
}
.sign-in { width: 100%; max-width: 24rem; margin-inline: auto }
.signed-out { visibility: hidden }
.sign-in-again { width: 26rem; border: 0; background: none; box-shadow: none }
.sign-in-again[open] { display: grid; gap: 1rem }
.sign-in-again > .row { order: -1 }
.sign-in-again::backdrop { background: var(--background) }
fieldset[name=code] { display: contents }

/* ## The frame */
.brand svg { color: #ffd489 }
.account { flex-wrap: nowrap; justify-content: space-between }
.account > a { display: flex; align-items: center; gap: .5rem; min-width: 0; color: inherit; text-decoration: none }
.account > a > .wide-only { overflow: hidden; text-overflow: ellipsis; white-space: nowrap }
.locked { display: flex; align-items: center; gap: .5rem; color: var(--muted-foreground); font-size: .9rem }

/* ## Parts that several screens use */
.search { width: 15rem }
.form-card { max-width: 28rem }
.form-dialog { width: 28rem }
.form-dialog > h2 { margin-bottom: 1rem }
.blank { padding-block: 3.5rem }
.blank > svg { width: 2.25rem; height: 2.25rem; color: var(--primary-text) }
.blank > p { max-width: 32rem }
.row-buttons { display: inline-flex; vertical-align: middle }
@media (max-width: 48rem) {
  .row-buttons { gap: .5rem }
  .row-buttons > button { width: 2.75rem; height: 2.75rem; margin: 0 }
}
.identity { display: flex; align-items: center; gap: .75rem }
.identity small { display: block }
.key::before { content: ""; display: inline-block; width: .65em; height: .65em; margin-inline-end: .5em; border-radius: 2px }
.key.planned::before { background: var(--planned) }
.key.spares::before { background: var(--spares) }

/* ## A request */
.with-aside { display: grid; grid-template-columns: minmax(0, 1fr) 21rem; gap: 1.5rem; align-items: start; max-width: none }
@media (max-width: 68rem) { .with-aside { grid-template-columns: minmax(0, 1fr) } }
.size-name { display: grid; white-space: normal }
.count-field { display: inline-grid; justify-items: end }
.count-field input { width: clamp(3.75rem, 12vw, 6rem); text-align: end; font-variant-numeric: tabular-nums }
.totals { display: grid; gap: 1rem }
.totals > div { display: grid; grid-template-columns: 1fr auto; align-items: baseline }
.totals dt { font-weight: 600; color: var(--foreground) }
.totals dd { font-size: 1.5rem; font-weight: 650; font-variant-numeric: tabular-nums }
.totals small { grid-column: 1 / -1; color: var(--muted-foreground) }
.totals .last-year { text-align: end; font-variant-numeric: tabular-nums }
.is-handed_in { --tone: var(--planned) }
.is-accepted { --tone: var(--success) }
.is-returned { --tone: var(--spares) }
.note { white-space: pre-wrap; overflow-wrap: anywhere }
.history { display: grid; gap: .9rem; padding: 1rem 0 0; border-top: 1px solid var(--border); list-style: none }
.history > li { position: relative; display: grid; margin: 0; padding-inline-start: 1.15rem }
.history > li::before {
  content: ""; position: absolute; inset-inline-start: 0; top: .4em;
  width: .6em; height: .6em; border-radius: 50%; background: var(--tone);
}
.standings { margin-bottom: 1rem }
.standings > div { border-top: 4px solid var(--tone, var(--border)) }
/* Last year's two headings wrap, so that all seven columns fit a small laptop. */
.standing-table thead th:nth-child(n + 6) :is(button, span) { height: auto; white-space: normal; text-align: end }
.back { display: inline-flex; align-items: center; gap: .35rem; margin-bottom: .5rem; font-size: .9rem; text-decoration: none }
.first-steps { display: grid; gap: .5rem; margin-top: .75rem; text-align: start }

/* ## Storm groups */
.board { display: grid; grid-template-columns: repeat(auto-fill, minmax(15rem, 1fr)); gap: 1rem }
.zone {
  display: grid; grid-template-rows: auto 1fr; gap: .75rem; padding: .85rem;
  border: 1px solid var(--border); border-top: 3px solid var(--spares); border-radius: var(--radius);
  background: var(--muted);
}
.zone.ungrouped { border: 1px dashed var(--input); background: none }
.zone > header { display: flex; align-items: start; gap: 0 }
.zone hgroup { flex: 1; min-width: 0; overflow-wrap: anywhere }
.zone h2 { font-size: 1rem }
.zone hgroup p { font-size: .85rem }
.adds strong { color: var(--foreground); font-variant-numeric: tabular-nums }
.zone ul { min-height: 5rem }
.zone.chosen { outline: 2px solid var(--primary-text); outline-offset: -1px }
.cards { display: grid; align-content: start; gap: .5rem; margin: 0; padding: 0; list-style: none }
.movable {
  display: flex; align-items: center; gap: .4rem; margin: 0; padding: .3rem .6rem .3rem .35rem;
  border: 1px solid var(--border); border-radius: var(--radius); background: var(--card);
  cursor: grab; user-select: none; -webkit-user-select: none; -webkit-touch-callout: none;
}
.movable > .handle { cursor: inherit; touch-action: none }
.movable.held { border: 1px dashed var(--primary-text); background: none }
.movable.dragged {
  position: fixed; z-index: 100; max-width: 15rem; margin: 0; padding: .75rem; translate: -1.25rem -50%;
  box-shadow: 0 .4rem 1rem rgb(0 0 0 / .25); pointer-events: none;
}
/* While a card is held by its handle, a tap on a zone's buttons is a tap on the zone. */
.awaiting-tap button:not(.handle) { pointer-events: none }
.district { display: grid; flex: 1; min-width: 0; overflow-wrap: anywhere }

/* ## The order */
.summary {
  display: grid; gap: 1.25rem; padding: 1.5rem; border-radius: calc(var(--radius) * 1.5);
  color: #c5d5ea; background: linear-gradient(120deg, var(--night), #1c4475); print-color-adjust: exact;
}
.summary dl { display: grid; grid-template-columns: repeat(auto-fit, minmax(13rem, 1fr)); gap: 1rem 2rem }
.summary dt, .summary dd { margin: 0; color: inherit }
.summary .figure { color: white; font-size: 2rem; font-weight: 650; line-height: 1.25; font-variant-numeric: tabular-nums }
.summary .saved .figure { color: #6ee7a8 }
.split-bar { display: flex; gap: 3px; height: .7rem }
.split-bar > div { border-radius: 3px }
.bought { background: #e6eef9 }
.spared { background: repeating-linear-gradient(135deg, #6ee7a8 0 5px, #3fae78 5px 10px) }
td.to-order, tr:has(.total) > * { font-weight: 700 }
td.to-order small { display: inline; margin-inline-end: .35rem; font-weight: 400 }
tr:has(.total) { --row-background: var(--muted) }

.charts { display: grid; grid-template-columns: repeat(auto-fill, minmax(min(19rem, 100%), 1fr)); gap: 1rem }
.chart { display: grid; align-content: start; gap: .45rem; margin: 0; break-inside: avoid; print-color-adjust: exact }
.chart figcaption { display: grid; margin: 0 0 .35rem; color: inherit; font-size: 1rem }
.bar { display: grid; grid-template-columns: 8.5rem 1fr minmax(1.75rem, auto); align-items: center; gap: .5rem; font-size: .9rem }
.bar-name { overflow: hidden; text-overflow: ellipsis; white-space: nowrap }
.bar-name svg { display: inline; margin-inline-end: .35rem; vertical-align: -.15em; color: var(--muted-foreground) }
.bar-track > span { display: block; min-width: 2px; height: .8rem; border-radius: 3px; background: color-mix(in srgb, var(--spares) 32%, transparent) }
.bar-count { text-align: end; font-variant-numeric: tabular-nums }
.neediest { font-weight: 650 }
.neediest .bar-track > span { background: var(--spares) }
@media print { .screen-only { display: none } }

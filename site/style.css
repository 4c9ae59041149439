@import "stet/look";

/* Olive green on limewash, with the cobalt of the tasting glasses and the gold of the oil. */
@palette { color: #5a6b1c; gray: warm }

:root {
  --background: light-dark(#fdfbf4, #171611);
  --cobalt: light-dark(#1c3fa0, #3f66d4);
  --cobalt-text: light-dark(#1c3fa0, #a9beff);
  --cobalt-soft: light-dark(#e6ecfb, #1c2646);
  --gold: light-dark(#c4951a, #e0b43e);
  --gold-soft: light-dark(#faf0cf, #332a10);
  --font-heading: "Iowan Old Style", "Palatino Linotype", Palatino, Georgia, "Liberation Serif", serif;
  --font-size: 15px;
  --radius: 10px;
}

h1 { font-size: 2rem }
h2 { font-size: 1.3rem }
h1, h2, h3 { overflow-wrap: anywhere }
h1, h2 { font-family: var(--font-heading) }
.brand { font-family: var(--font-heading); font-size: 1.2rem }
.badge.cobalt { background: var(--cobalt-soft); color: var(--cobalt-text) }
[role=combobox] { width: 100% }
.short-form { max-width: 28rem }
.refusal { display: grid; gap: 1rem; justify-items: center; padding: 4rem 1rem; text-align: center }
.refusal h1 { font-size: 1.5rem }

/* An account. Its name is kept to one line and cut off, so it can't cover or pass for an address. */
.account { min-width: 0 }
.account > bdi { font-weight: 600; white-space: normal; overflow-wrap: anywhere }
.account > span, [role=option] { display: block; overflow: hidden; white-space: nowrap; text-overflow: ellipsis }

/* Drawings */
.sprig { width: 2rem; height: 2rem; flex: none }
.sprig .stem { fill: none; stroke: #7a6540; stroke-width: 1.8; stroke-linecap: round }
.sprig .leaf { fill: #7d9150 }
.sprig .green-olive { fill: #a7ab34 }
.sprig .black-olive { fill: light-dark(#43304a, #84648f) }
.empty .sprig { width: 4rem; height: 4rem }
.glass { width: 4rem; height: auto; flex: none }
.glass .bowl { fill: var(--cobalt) }
.glass .rim { fill: #10235c; stroke: var(--cobalt) }
.glass .shine { fill: none; stroke: #fff6; stroke-width: 2.5; stroke-linecap: round }
.glass text { fill: white; font-size: 19px; font-weight: 700; text-anchor: middle }

/* Signing in */
.welcome {
  display: grid; grid-template-columns: repeat(auto-fit, minmax(min(100%, 21rem), 1fr));
  gap: 2.5rem; place-content: center; align-items: center;
  max-width: 60rem; min-height: 100dvh; margin-inline: auto; padding: 2rem 1.25rem;
}
.welcome h1 { font-size: clamp(2.2rem, 5vw, 3rem); line-height: 1.1 }
.welcome h1 + p { font-size: 1.15rem; color: var(--muted-foreground) }
.welcome .sprig { width: 4.5rem; height: 4.5rem }
.sign-in { width: 100%; max-width: 24rem; margin-inline: auto }
.signed-out { visibility: hidden }
.sign-in-again { width: 26rem; border: 0; background: none; box-shadow: none }
.sign-in-again[open] { display: grid; gap: 1rem }
.sign-in-again > .row { order: -1 }
.sign-in-again::backdrop { background: var(--background) }
fieldset[name=code] { display: contents }

/* The list of contests */
.contest-cards { display: grid; gap: 1rem; padding: 0; list-style: none }
.contest-card { position: relative; display: grid; gap: .4rem; margin: 0 }
.contest-card > * { margin: 0 }
.contest-card:hover { border-color: var(--primary) }
.contest-card h2 a { color: inherit; text-decoration: none }
.contest-card h2 a::after { content: ""; position: absolute; inset: 0 }

/* One contest */
.contest-nav { display: flex; gap: 1.5rem; overflow-x: auto; border-bottom: 1px solid var(--border) }
.contest-nav a {
  padding: .6rem 0; border-bottom: 3px solid transparent; border-radius: 0;
  color: var(--muted-foreground); font-weight: 500; text-decoration: none; white-space: nowrap;
}
.contest-nav a:hover { color: var(--foreground) }
.contest-nav a[aria-current] { border-color: var(--primary); color: var(--foreground) }
.contest-nav:has(a:only-child) { display: none }
.explainer { border-top: 1px solid var(--border); padding-top: 1.5rem }
.explainer .columns { --column-width: 14rem }
.explainer h3 { display: flex; gap: .5rem; align-items: center; margin-bottom: .3rem }
.explainer h3 svg { color: var(--primary-text) }
.explainer p { color: var(--muted-foreground) }
.notice { display: flex; flex-wrap: wrap; gap: 1rem 1.25rem; align-items: center }
.notice > div { display: grid; flex: 1 1 13rem; gap: .25rem }
.notice .sprig { width: 4rem; height: 4rem }
.cancel-card { align-self: start; align-items: start }

/* The panel */
.seat-form { align-self: start }
.seat-form .row { flex-wrap: wrap; align-items: start }
.seat-form .row > div { flex: 1 1 14rem; max-width: 28rem }
.judges li, .checklist li { align-items: center; gap: .75rem }
.judges progress { width: min(10rem, 15%) }
@media (max-width: 30rem) { .judges .avatar { display: none } }

/* The steward's desk */
.oil-buttons { display: inline-flex; gap: .25rem }
.oil-buttons button { width: 2.2rem; margin-inline: 0 }
.checklist li > svg { color: var(--muted-foreground) }
.checklist .done > svg { color: var(--success) }
.checklist a { color: inherit }
.checklist small, .judges small { white-space: normal }
.flight-form { gap: .5rem }
.flight-form .row { align-items: end }
.flight { --gap: .5rem; margin-top: 2rem; break-inside: avoid }
.code {
  padding: .15em .5em; border-radius: .5em; background: var(--cobalt); color: white;
  font-weight: 700; font-variant-numeric: tabular-nums; print-color-adjust: exact;
}
.labels {
  display: grid; grid-template-columns: repeat(auto-fill, minmax(5rem, 1fr));
  gap: 0; padding: 0; list-style: none; break-inside: avoid;
}
.labels li {
  margin: 0; padding: .9rem 0; border: 1px dashed var(--input);
  font-size: 1.5rem; font-weight: 700; text-align: center;
}
@media print { .screen-only, .contest-nav { display: none } }

/* A judge's scorecard */
.flight-name { margin-bottom: 0 }
.hand-in { display: flex; gap: 1rem; align-items: center; justify-content: space-between }
.hand-in > div { display: grid; gap: .35rem; flex: 0 1 22rem }
.hand-in p, .hand-in progress, .notice h2, .notice p { margin: 0 }
.hand-in progress { width: 100% }
.hand-in button { flex: none }
.scorecard {
  display: grid; grid-template-columns: minmax(0, 1fr) minmax(0, 30rem);
  gap: 1.5rem; align-items: start;
}
.scorecard > .card { margin: 0; outline: none }
.tray { display: grid; grid-template-columns: repeat(auto-fill, minmax(5.5rem, 1fr)); gap: .5rem }
.tray button {
  display: grid; gap: .25rem; justify-items: center; justify-content: center; padding: .6rem .4rem;
  border: 2px solid transparent; border-radius: var(--radius);
}
.tray button[aria-pressed=true] { border-color: var(--cobalt); background: var(--cobalt-soft) }
.tray-score { font-size: 1.15rem; font-weight: 700 }
.tray-score.blank { color: var(--muted-foreground); font-weight: 400 }
.given-score { color: var(--muted-foreground) }
.given-score strong { color: var(--foreground); font: 700 1.8rem/1 var(--font-heading) }
.keypad { display: grid; grid-template-columns: repeat(7, 1fr); gap: .15rem .3rem }
.keypad small { grid-column: 1 / -1 }
.keypad button { min-width: 0; height: 2.9rem; padding: 0; font-size: 1.1rem }
.keypad button[aria-pressed=true] {
  background: var(--primary); color: var(--primary-foreground); opacity: 1;
}
.flavors { display: flex; flex-wrap: wrap; gap: .35rem }
.flavors small { flex-basis: 100% }
.flavors button { border: 1px solid var(--border); border-radius: 2rem; background: none; font-weight: 400 }
.flavors .fault { color: var(--destructive) }
.flavors [aria-pressed=true] { border-color: var(--primary); background: var(--selected); opacity: 1 }
.flavors .fault[aria-pressed=true] { border-color: var(--destructive); background: var(--destructive-soft) }
@media (max-width: 52rem) {
  .scorecard { grid-template-columns: minmax(0, 1fr); gap: .75rem }
  main:has(.scorecard) .contest-title p { display: none }
  .tray { display: flex; gap: .1rem; overflow-x: auto }
  .tray button { flex: none; width: auto; padding: .35rem }
  .tray .glass { width: 3.1rem }
}

/* Results */
.winner { display: flex; gap: .4rem; align-items: center }
.winner svg { color: var(--gold) }
.place-1 { --metal: var(--gold); --metal-soft: var(--gold-soft) }
.place-2 { --metal: #8d949b; --metal-soft: light-dark(#eceef0, #2a2d30) }
.place-3 { --metal: #b0703c; --metal-soft: light-dark(#f7e6d7, #35251a) }
.podium {
  display: grid; grid-template-columns: repeat(auto-fit, minmax(15rem, 1fr));
  gap: 1rem; margin-bottom: 2rem; padding: 0; list-style: none;
}
.podium li {
  display: grid; gap: .3rem; align-content: start; justify-items: center; margin: 0;
  border-top: 4px solid var(--metal); text-align: center;
  background: linear-gradient(var(--metal-soft), var(--card) 70%);
}
.podium li > * { margin: 0 }
.podium h2 { font-size: 1.6rem }
.medal { display: grid; gap: .2rem; justify-items: center; font-size: .85rem; font-weight: 600 }
.medal svg { width: 2.2rem; height: 2.2rem; color: var(--metal) }
.place {
  display: inline-grid; place-items: center; min-width: 1.8rem; height: 1.8rem;
  border: 1px solid var(--metal, transparent); border-radius: 1rem;
  background: var(--metal-soft, none); font-weight: 600;
}
.snug :is(th, td) { padding-inline: .5rem }
.ranked-oil { display: grid; grid-template-columns: 4fr 4fr 3fr; gap: 0 1rem; padding-block: .3rem }
@media (max-width: 52rem) { .ranked-oil { grid-template-columns: 1fr } }
tr:has(.mine) { --row-background: var(--selected) }

/* Notes for the growers, which stay off a printed ranking. */
.feedback { border: 0; padding: 0 }
.feedback ul {
  display: grid; grid-template-columns: repeat(auto-fill, minmax(min(100%, 20rem), 1fr));
  gap: 1rem; padding: 0; list-style: none;
}
.feedback li { display: grid; gap: .4rem; align-content: start; margin: 0 }
.feedback li > * { margin: 0 }
.noticed { display: grid; grid-template-columns: 7.5rem 1fr auto; gap: .6rem; align-items: center }
.noticed .bar { height: .5rem; border-radius: 1rem; background: var(--secondary) }
.noticed i { display: block; height: 100%; border-radius: inherit; background: var(--primary) }
.noticed.fault i { background: var(--destructive) }
@media print { .feedback { display: none } }

/* A judge's consistency */
.verdict { align-self: start }
.verdict ul { display: grid; gap: .25rem; padding: 0; list-style: none }
.verdict li {
  display: flex; gap: .75rem; align-items: center; margin: 0; padding: .6rem .75rem;
  border-radius: var(--radius); color: var(--muted-foreground);
}
.verdict li[aria-current] { background: var(--selected); color: var(--foreground); font-weight: 600 }
.olives { display: flex; gap: .25rem; width: 3.2rem; flex: none }
.olives i { width: .85rem; height: 1.15rem; border-radius: 50%; background: var(--border); rotate: 20deg }
[aria-current] .olives i { background: var(--primary) }
.repeat { display: grid; gap: .2rem }
.repeat > .row { flex-wrap: nowrap; align-items: baseline }
.repeat h3 { margin: 0 }
.repeat .gap { flex: none }
.scored-oil { padding-block: .3rem }
.origin { overflow-wrap: anywhere }
.scale {
  position: relative; height: 3.4rem; margin-inline: 1.4rem;
  background: linear-gradient(var(--border) 0 0) center / 100% 2px no-repeat;
}
.scale span, .scale::before, .scale::after { position: absolute; top: 50%; translate: 0 -50% }
.scale::before, .scale::after { color: var(--muted-foreground); font-size: .75rem }
.scale::before { content: "0"; left: -1.3rem }
.scale::after { content: "20"; right: -1.5rem }
.scale .span { height: 6px; background: var(--gold) }
.scale .dot { width: .85rem; height: .85rem; border-radius: 50%; background: var(--cobalt); translate: -50% -50% }
.scale .dot b { position: absolute; bottom: 100%; left: 50%; translate: -50%; font-size: .85rem }
.scale .second b { top: 100%; bottom: auto }

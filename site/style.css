@import "stet/look";

@palette { color: #17565f; gray: warm }

:root {
  --radius: 8px;
  --font-size: 15px;
  --font-heading: "Iowan Old Style", "Palatino Linotype", Charter, Georgia, "Liberation Serif", serif;
  --desk: light-dark(#f5f2ea, #171716);
  --sheet: light-dark(#fffefb, #212120);
  --rule: light-dark(#e2ddd0, #3a3936);
  --good: light-dark(#1d6b41, #7fd3a2);
  --good-wash: light-dark(#e8f3ea, #1b2e23);
  --bad: light-dark(#b02a1e, #ff9d92);
  --bad-wash: light-dark(#fcece8, #3a201d);
  --pending: light-dark(#855400, #f0c05f);
  --pending-wash: light-dark(#fdf3d9, #342b14);
}

body { background: var(--desk) }
h1, h2, h3 { font-family: var(--font-heading); letter-spacing: 0 }

/* The frame */

.masthead {
  display: flex;
  align-items: center;
  gap: 1rem;
  min-height: 3.5rem;
  padding: 0 max(1rem, 50% - 39rem);
  color: #fff;
  background: #123f46;
}

.masthead h1 {
  display: flex;
  align-items: center;
  gap: .6rem;
  margin: 0 auto 0 0;
  font-size: 1.2rem;
}

.masthead button { border-color: #fff4; color: #fff; background: transparent }
.masthead button:hover { background: #fff2 }

.desk {
  display: grid;
  grid-template-columns: minmax(0, 1fr) 21rem;
  align-items: start;
  gap: 1.25rem;
  max-width: 80rem;
  margin: 0 auto;
  padding: 1.25rem 1rem 4rem;
}

.step { display: grid; grid-template-columns: minmax(0, 1fr); gap: 1.25rem; min-width: 0; margin: 0; padding: 0; border: 0 }

/* The parts of a step, and their fields */

.part {
  display: grid;
  grid-template-columns: minmax(0, 1fr);
  gap: 1rem;
  padding: 1.25rem 1.5rem 1.5rem;
  border: 1px solid var(--rule);
  border-radius: 12px;
  background: var(--sheet);
}

.part > header {
  display: flex;
  flex-wrap: wrap;
  align-items: baseline;
  justify-content: space-between;
  gap: 0 1rem;
}

.part h2 { margin: 0; font-size: 1.4rem }
.part p { margin: 0 }
.source { color: var(--muted-foreground); font-size: .8rem }
.part .lead { margin-top: -.6rem; color: var(--muted-foreground) }
.add { justify-self: start }

.fields { display: flex; flex-wrap: wrap; align-items: start; gap: 1rem }
.field { display: grid; flex: 1 1 14rem; gap: .3rem; min-width: 0 }
.field.count { flex: 0 1 11rem }
.field.count input { font-variant-numeric: tabular-nums }
.field input, .field select { width: 100% }
.about small { color: var(--muted-foreground) }
.mistake { color: var(--bad); font-size: .85rem }

.members { display: grid; grid-template-columns: repeat(auto-fill, minmax(14rem, 1fr)); gap: 1rem }
.member { display: flex; align-items: start; gap: .25rem }
.member > button { margin-top: 1.6rem }

/* The steps */

.steps { display: flex; grid-column: 1 / -1; gap: .25rem }
.steps [role=tab] { flex: 1; justify-content: start; gap: .7rem; height: auto; padding: .6rem .75rem }
.step-title { display: grid; font-size: 1rem; line-height: 1.25; text-align: start }
.step-title small { color: var(--muted-foreground); font-size: .75rem; font-weight: 400 }

.step-number {
  display: grid;
  flex: none;
  place-items: center;
  width: 1.8rem;
  height: 1.8rem;
  border: 1.5px solid currentColor;
  border-radius: 50%;
}

.step-number.done { border-color: transparent; color: var(--sheet); background: var(--good) }
.intro { margin: 0; color: var(--muted-foreground) }
.onward { justify-self: end }

/* The lists, each of which has a color of its own */

.tint-0 { --tint: #1c6b7a }
.tint-1 { --tint: #b5501c }
.tint-2 { --tint: #6d4aa3 }
.tint-3 { --tint: #467427 }
.tint-4 { --tint: #b02f62 }
.tint-5 { --tint: #2f5cb8 }
.tint-6 { --tint: #86650a }
.tint-7 { --tint: #59616b }

.list-mark {
  display: inline-grid;
  flex: none;
  place-items: center;
  min-width: 1.5em;
  height: 1.5em;
  border-radius: .3em;
  color: #fff;
  background: var(--tint);
  font-weight: 700;
  line-height: 1;
  print-color-adjust: exact;
}

.slate { gap: .75rem; border-top: 4px solid var(--tint) }
.slate-head { display: flex; align-items: center; gap: .75rem; font-size: 1.2rem }
.slate-head input { flex: 1; min-width: 0; font: 600 1.2rem var(--font-heading) }

.nominee {
  display: grid;
  flex: 1;
  grid-template-columns: 1.4rem minmax(0, 1fr) 7.5rem auto;
  align-items: center;
  gap: 0 .5rem;
}

.nominee .rank { color: var(--muted-foreground); font-variant-numeric: tabular-nums; text-align: end }
.nominee .mistake { grid-column: 2 / -1; padding-top: .25rem }
.nominee .unset { border-color: var(--pending); background-color: var(--pending-wash) }
.pasted { min-height: 10rem; max-height: 50vh }

/* The ballots */

.pile { flex: 0 1 11rem; padding-inline-start: .7rem; border-inline-start: 4px solid var(--tint) }
.pile small { overflow-wrap: anywhere }

.bars {
  display: grid;
  grid-template-columns: auto minmax(0, 1fr) auto;
  align-items: center;
  gap: .4rem .75rem;
  font-size: .85rem;
}

.bars b { font-variant-numeric: tabular-nums; text-align: end }
.bar { display: flex; height: 1.7rem }

.bar div {
  overflow: hidden;
  color: #fff;
  background: var(--tint);
  box-shadow: inset -1px 0 var(--sheet);
  font-size: .75rem;
  line-height: 1.7rem;
  text-indent: .5rem;
  white-space: nowrap;
  transition: width .25s;
}

.bar .pale { --tint: var(--rule); color: var(--foreground) }
.bar .deep { --tint: #47514f }
.bar .mid { --tint: #6b7674 }
.bar .spoiled { --tint: repeating-linear-gradient(135deg, #555 0 3px, #777 3px 6px) }

.checks { display: grid; gap: .5rem; margin: 0; padding: 0; list-style: none }
.checks li { display: flex; gap: .7rem; margin: 0; padding: .6rem .8rem; border-radius: 8px; background: var(--good-wash) }
.checks svg { flex: none; margin-top: .2rem; color: var(--good) }
.checks .failed { background: var(--bad-wash) }
.checks .failed svg, .checks .failed .finding { color: var(--bad) }
.checks .doubt { background: var(--pending-wash) }
.checks .doubt svg { color: var(--pending) }
.finding { font-weight: 600 }
.equation { font-variant-numeric: tabular-nums }

/* What's left to do */

.to-do { display: grid; gap: .1rem; margin: 0; padding: 0; list-style: none }
.to-do li { margin: 0 }
.to-do button { display: flex; align-items: start; justify-content: start; gap: .5rem; width: 100%; padding: .3rem 0; text-align: start }
.to-do button:hover span { text-decoration: underline }
.to-do svg { flex: none; margin-top: .15rem; color: var(--muted-foreground) }
.to-do .wrong, .to-do .wrong svg { color: var(--bad) }
.to-do .more { padding-inline-start: 1.5rem; color: var(--muted-foreground) }

/* The tables */

.ledger { font-variant-numeric: tabular-nums }
.ledger th { white-space: normal }
.ledger :is(th, td) { min-width: 0; background: transparent; box-shadow: none }
.quotient-tables { display: grid; grid-template-columns: minmax(0, 1fr); gap: 1rem }
.quotients td { padding: .2rem .3rem }
.quotients td:first-child { width: 4rem; padding-inline-start: .75rem; color: var(--muted-foreground); white-space: nowrap }

.quotient {
  display: flex;
  align-items: baseline;
  justify-content: space-between;
  flex-wrap: wrap;
  gap: 0 .5rem;
  padding: .25rem .55rem;
  border: 1.5px solid transparent;
  border-radius: 6px;
  white-space: nowrap;
}

.quotient .value { font-size: 1.1em }
.quotient .fraction, .quotient .fate { font-size: .8em }
.quotient.won, .quotient.received { color: #fff; background: var(--tint); font-weight: 600 }
.quotient.received { outline: 2px dashed var(--tint); outline-offset: 1px }
.quotient.given-away { border: 1.5px dashed var(--tint); font-weight: 600 }
.quotient.tied { border-color: var(--pending); color: var(--pending); background: var(--pending-wash); font-weight: 600 }
.quotient.unusable { color: var(--muted-foreground); font-style: italic }

.elected td:first-child { width: 3rem }
.remark { padding: .05rem .4rem; border: 1px solid var(--rule); border-radius: 1rem; font-size: .8em; white-space: nowrap }

/* The substitutions and the reserves */

.minimum-note { font-weight: 600 }
.substitution { display: grid; gap: .35rem; padding: .9rem 1rem; border: 1px solid var(--rule); border-radius: 8px; break-inside: avoid }
.swap { display: flex; flex-wrap: wrap; align-items: center; gap: .5rem 1.25rem; margin-bottom: .35rem }
.which-seat { font: 700 1.15em var(--font-heading) }
.person { display: flex; align-items: center; gap: .6rem; line-height: 1.3 }
.person small { display: block; color: var(--muted-foreground) }
.person.leaving b { font-weight: 400; text-decoration: line-through }

.reserves { display: grid; grid-template-columns: repeat(auto-fit, minmax(12rem, 1fr)); gap: 1rem }
.reserves > div { padding-inline-start: .8rem; border-inline-start: 3px solid var(--tint) }
.reserves h4 { margin: 0 0 .25rem; font: inherit; font-weight: 600; break-after: avoid }
.reserves ol { margin: 0; padding-inline-start: 1.6em }
.reserves li { margin: .1rem 0 }
.reserves small { color: var(--muted-foreground) }

/* Ties and lots */

.open-tie, .mix-ups { gap: .8rem; max-width: none; border: 2px solid var(--pending); background: var(--pending-wash) }
:is(.open-tie, .mix-ups) h2 { display: flex; align-items: center; gap: .5rem; color: var(--pending) }
.open-tie fieldset { display: flex; flex-flow: row wrap; gap: .6rem; margin: 0; padding: 0; border: 0 }
.stakes { font-size: 1.05rem; font-weight: 600 }

.lot {
  display: flex;
  flex: 1 1 14rem;
  align-items: center;
  gap: .75rem;
  padding: .75rem 1rem;
  border: 1.5px solid var(--rule);
  border-radius: 8px;
  background: var(--sheet);
  cursor: pointer;
}

.lot:has(:checked) { border-color: var(--tint); box-shadow: 0 0 0 1.5px var(--tint) }
.lot small { display: block; color: var(--muted-foreground) }
.recorded { display: flex; align-items: start; justify-content: space-between; gap: 1rem }
.drawing, .set-aside { display: grid; gap: .25rem; break-inside: avoid }
.set-aside { padding-inline-start: .8rem; border-inline-start: 3px solid var(--rule) }
.part > .set-aside-title { margin: .5rem 0 0; font-size: 1.15rem }
.withdrawal p { margin: 0 }
.recorded .set-aside { color: var(--muted-foreground) }

/* Declines and corrections */

.entry-form { gap: .4rem; max-width: none }
.entry-form .fields { align-items: end }
.entry-form .mistake { overflow-wrap: anywhere }
.entry-form .field { gap: 0 }
.entry-form label { margin-bottom: .3rem }
.decline { display: grid; gap: .35rem; padding: .9rem 1rem; border: 1px solid var(--rule); border-radius: 8px; overflow-wrap: anywhere }
.decline h3 { margin: 0; font-size: 1.15rem }
.decline.withdrawn, .dated { color: var(--muted-foreground) }
.decline button { flex: none }
.decline :is(.drawing, .set-aside) { margin-top: .5rem }
.held-up, .mix-ups p, .present .reserves, .present .ledger td:is(:nth-child(2), :last-child) { overflow-wrap: anywhere }
.corrections { margin: 0; overflow-wrap: anywhere }
.corrections li { break-inside: avoid }
.shortcoming { font-weight: 600 }

/* The picture of the council */

.summary { position: sticky; top: 1rem; gap: .75rem; max-height: calc(100dvh - 2rem); overflow-y: auto }
.summary h3 { margin: .25rem 0 -.4rem; font-size: 1.05rem }
.tie-notice { border-color: var(--pending); color: var(--pending); background: var(--pending-wash) }
.chamber { justify-self: center; width: 100%; max-width: 28rem; height: auto }
.chamber text { dominant-baseline: central; text-anchor: middle; fill: var(--foreground) }
.chamber .total { font: 700 20px var(--font-heading) }
.chamber .unit { font-size: 7px; fill: var(--muted-foreground) }
.vacant { fill: none; stroke: var(--muted-foreground); stroke-width: .6; stroke-dasharray: 2 2 }
.chair circle { fill: var(--tint); stroke: var(--tint); transition: fill .3s, stroke .3s }
.chair text { fill: #fff; font-weight: 600; cursor: default }
.chair.ring circle { fill: #fffefb }
.chair.ring text { fill: var(--tint) }

.legend { display: grid; gap: .4rem; margin: 0; padding: 0; list-style: none }
.legend li { display: flex; align-items: center; gap: .6rem; margin: 0; overflow-wrap: anywhere }
.legend b { flex: none; margin-inline-start: auto; font-variant-numeric: tabular-nums }
.legend .minority { padding-top: .5rem; border-top: 1px solid var(--rule) }
.ring-key { flex: none; width: 1.5em; height: 1.5em; border: 2.5px solid #6b7674; border-radius: 50%; background: #fffefb }

@media (max-width: 62rem) {
  .desk { grid-template-columns: minmax(0, 1fr) }
  .summary { position: static; max-height: none }
}

/* The welcome */

.welcome {
  display: grid;
  grid-template-columns: repeat(auto-fit, minmax(min(26rem, 100%), 1fr));
  align-items: center;
  gap: 2.5rem 4rem;
  max-width: 72rem;
  margin: 0 auto;
  padding: clamp(1.5rem, 5vh, 4rem) 1rem 3rem;
}

.pitch { display: grid; gap: 1.1rem }
.pitch p { margin: 0 }
.pitch h2 { margin: 0; font-size: clamp(2rem, 4.2vw, 3.2rem); line-height: 1.08; text-wrap: balance }
.pitch h2 + p { font-size: 1.15rem }
.pitch button { min-height: 2.8rem; padding-inline: 1.2rem; font-size: 1rem }
.preview { box-shadow: 0 12px 40px #0001 }
.preview .swap { justify-content: space-between; gap: .3rem .75rem; margin: 0 }
.preview .which-seat { flex-basis: 100% }
.preview .row button { flex: 1 }
.promises { display: flex; flex-wrap: wrap; grid-column: 1 / -1; gap: 1.5rem 3rem; margin: 0; padding: 0; list-style: none }
.promises li { flex: 1 1 15rem; margin: 0; padding-top: .8rem; border-top: 2px solid var(--primary) }
.promises h3 { margin: 0 0 .25rem; font-size: 1.2rem }

/* The record, which is light on any screen, as it will be on paper */

.paper-tools { display: flex; flex-wrap: wrap; justify-content: space-between; gap: .75rem }

.paper {
  position: relative;
  padding: clamp(1rem, 5vw, 3.5rem);
  color: #1b1b19;
  background: #fff;
  box-shadow: 0 1px 2px #0002, 0 8px 30px #0001;
  font-size: .92rem;
  overflow-wrap: anywhere;
  counter-reset: item;
}

.paper header { padding-bottom: 1rem; border-bottom: 3px double #1b1b19 }
.paper p { margin: .4rem 0 }
.paper :is(small, dt) { font-size: .9em }
.kicker { color: var(--primary-text); font-size: .8rem; font-weight: 600; letter-spacing: .08em; text-transform: uppercase }
.paper h2 { margin: 0; font-size: 2.1rem; line-height: 1.15 }
.paper .workplace { margin: .1rem 0 .8rem; font: 1.3rem var(--font-heading) }
.paper h3 { margin: 1.6rem 0 .5rem; font-size: 1.2rem; break-after: avoid; counter-increment: item }
.paper h3::before { content: counter(item) ". " }
.paper .substitution { margin: .6rem 0 }
.paper :is(.substitution, .drawing, .set-aside) p { margin: 0 }
.paper :is(.reason, .drawing, .set-aside) + :is(.drawing, .set-aside) { margin-top: .8rem }
.paper .ledger :is(th, td) { height: auto; padding-block: .25rem; font-size: inherit }
.paper .quotients td { padding-block: .12rem }
.paper .quotient { padding-block: .05rem }
.paper .quotient:is(.won, .received) { border-color: var(--tint); color: inherit; background: color-mix(in srgb, var(--tint) 10%, #fff) }
.incidents { white-space: pre-wrap }

/* In a table only the names may break, so that the figures keep their room. */
.paper .ledger :is(th, td) { overflow-wrap: normal }
.paper .ledger:is(.totals, .elected) td:has(.list-mark), .paper .ledger.elected td:nth-child(2) { overflow-wrap: anywhere }

.figures { display: grid; grid-template-columns: repeat(3, 1fr); gap: .5rem 1rem; margin: 0 0 .6rem; break-inside: avoid }
.figures div { padding-bottom: .2rem; border-bottom: 1px solid var(--rule) }
.figures dt { color: var(--muted-foreground); font-weight: 400 }
.figures dd { margin: 0; font: 700 1.4rem var(--font-heading) }

/* Signing */

.stamp {
  float: inline-end;
  padding: .1rem .7rem;
  border: 2.5px solid;
  border-radius: 5px;
  color: #855400;
  font-weight: 700;
  letter-spacing: .12em;
  text-transform: uppercase;
  rotate: 5deg;
}

.stamp.final { color: #1d6b41 }
.paper footer { break-inside: avoid }
.paper .unnumbered h3::before { content: none }
.signatures { display: grid; grid-template-columns: repeat(auto-fill, minmax(11rem, 1fr)); align-items: start; gap: 0 1.5rem }
.signature { display: grid; margin-top: 2.8rem; padding-top: .3rem; border-top: 1px solid #1b1b19 }
.signature small { color: #1d6b41 }
.paper .check-code { margin-top: 1.5rem }
.check-code, .second-code { color: var(--muted-foreground) }

.sign-status.complete { padding: .6rem .8rem; border-radius: 8px; color: var(--good); background: var(--good-wash) }
.signers { display: grid; gap: .6rem; margin: 0; padding: 0; list-style: none }
.signers li { display: flex; align-items: center; justify-content: space-between; gap: .75rem; margin: 0; line-height: 1.3 }
.signers small { display: block; color: var(--muted-foreground) }
.has-signed { display: flex; align-items: center; gap: .3rem; color: var(--good); font-weight: 600 }
.lock-notice { display: flex; align-items: center; gap: .6rem; padding: .6rem 1rem; border: 1px solid var(--rule); border-radius: 8px; background: var(--good-wash) }
.lock-notice span { flex: 1 }

/* Phones */

/* Six steps don't fit side by side on a small tablet either. */
@media screen and (max-width: 54rem) {
  .steps [role=tab] { flex-direction: column; gap: .2rem; padding: .4rem 0 }
  .step-title { font-size: .8rem }
  .step-title small { display: none }
}

@media screen and (max-width: 40rem) {
  .masthead { gap: .5rem }
  .masthead h1 { font-size: 1rem }
  .desk { padding-inline: .5rem }
  .part { padding: 1rem .75rem }
  .field.count, .pile { flex: 1 1 8rem }
  .nominee { grid-template-columns: 1.1rem minmax(0, 1fr) auto; gap: .25rem }
  .nominee input { grid-column: 2 / -1 }
  .nominee select { grid-column: 2 }
  .ledger :is(th, td) { padding-inline: .2rem; font-size: .8rem }
  .paper .ledger :is(th, td) { font-size: .78rem }
  .quotients td:first-child { width: auto; padding-inline-start: 0 }
  .quotient { flex-direction: column; padding-inline: .35rem }
  .swap { flex-direction: column; align-items: start }
  .swap > svg { margin-inline-start: .2rem; rotate: 90deg }
  .figures { grid-template-columns: 1fr 1fr }
  .bar div { text-indent: .2rem; text-overflow: ellipsis }
  .elected thead { display: none }
  .elected tbody tr { display: grid; grid-template-columns: 1.8rem 1fr auto; gap: .1rem; padding-block: .5rem; border-bottom: 1px solid var(--rule) }
  .ledger.elected tbody td { width: auto; height: auto; padding-block: 0; border: 0; font-size: .9rem }
  .elected td:is(:nth-child(n + 4), :last-child) { grid-column: 2 / -1 }
}

/* Paper */

@page { size: A4; margin: 18mm 18mm 20mm; @bottom-right { content: counter(page) " / " counter(pages); font: 9pt sans-serif } }

@media print {
  body { background: none }
  .masthead, .steps, .summary, .onward, .step:has(.paper) > :not(.paper) { display: none }
  .desk, .step, .quotient-tables { display: block; padding: 0 }
  .paper { padding: 0; box-shadow: none; font-size: 9.5pt }
  .paper h3 { margin-top: 1rem; font-size: 12pt }
  .paper .ledger :is(th, td) { padding-block: .1rem }
  .paper .ledger.quotients th:not(:first-child) { overflow-wrap: anywhere }
  .paper tr, .reserves > div { break-inside: avoid }
}

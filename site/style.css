@import "stet/look";

/* The orange of a hot furnace. The build works out the page's other colors from it. */
@palette { color: #c2410c; gray: warm }

.account-link { color: inherit; text-decoration: none; --gap: 0.5rem }
.people { display: grid; grid-template-columns: minmax(0, 1fr) 22rem; align-items: start; gap: 2rem 3.5rem }
.short-form { max-width: 28rem }

.welcome {
  display: grid;
  grid-template-columns: repeat(auto-fit, minmax(min(18rem, 100%), 1fr));
  place-content: center;
  align-items: center;
  gap: 3rem;
  max-width: 56rem;
  min-height: 100dvh;
  margin-inline: auto;
  padding: 1.5rem;
}
.welcome h1 { font-size: 2.5rem; line-height: 1.1 }
.welcome > :first-child > svg { width: 3rem; height: 3rem; color: var(--primary-text) }
.welcome > :first-child > p { font-size: 1.125rem }

.sign-in { width: 100%; max-width: 24rem; margin-inline: auto }
.signed-out { visibility: hidden }
.sign-in-again { width: 26rem; border: 0; background: none; box-shadow: none }
.sign-in-again[open] { display: grid; gap: 1rem }
.sign-in-again > .row { order: -1 }
.sign-in-again::backdrop { background: var(--background) }
fieldset[name=code], fieldset[name=found] { display: contents }

/* Elements. Each family has a hue, which its symbols and its cells share. */
.alkali { --hue: 25 }
.alkaline_earth { --hue: 65 }
.transition { --hue: 250 }
.lanthanide { --hue: 335 }
.metal { --hue: 205 }
.metalloid { --hue: 165 }
.nonmetal { --hue: 110 }
.halogen { --hue: 300 }
.noble_gas { --hue: 275 }

.symbol, .cell {
  --fill: light-dark(oklch(0.9 0.075 var(--hue)), oklch(0.4 0.08 var(--hue)));
  --ink: light-dark(oklch(0.32 0.09 var(--hue)), oklch(0.95 0.04 var(--hue)));
  --strong: light-dark(oklch(0.66 0.15 var(--hue)), oklch(0.72 0.14 var(--hue)));
}

.symbols { display: inline-flex; flex-wrap: wrap; align-items: center; gap: 3px; vertical-align: middle }
.symbol {
  min-width: 1.6rem;
  padding-inline: 0.25rem;
  border-radius: 4px;
  background: var(--fill);
  color: var(--ink);
  font-size: 0.8rem;
  font-weight: 600;
  line-height: 1.5rem;
  text-align: center;
}

/* An element that a sample can't tolerate is an outline, so that it's never taken for residue. */
.avoided .symbol { background: none; color: var(--destructive); box-shadow: inset 0 0 0 1px currentColor }

/* Nor is one from a report that has been withdrawn. */
.withdrawn .symbol { background: var(--muted); color: var(--muted-foreground); text-decoration: line-through }

.periodic { container-type: inline-size; display: grid; grid-template-columns: repeat(18, minmax(0, 1fr)); gap: 2px }
.cell {
  display: grid;
  place-items: center;
  aspect-ratio: 1;
  border-radius: 15%;
  background: var(--muted);
  color: var(--muted-foreground);
  font-size: 2.3cqw;
  line-height: 1;
  transition: background-color 0.2s;
}
.cell.set-apart { margin-top: 0.3rem }
.cell.lit { background: var(--fill); color: var(--ink); font-weight: 700; box-shadow: inset 0 0 0 1.5px var(--strong) }

@container (width < 28rem) {
  .cell { font-size: 0 }
  .cell.lit { background: var(--strong) }
}

/* Tubes */
.tube-cards { display: grid; gap: 1rem; grid-template-columns: repeat(auto-fill, minmax(min(19rem, 100%), 1fr)) }
.tube-card { position: relative; --gap: 0.75rem; display: flex; flex-direction: column }
.tube-card h2 { font-size: 1.1rem }
.tube-card h2 a { color: inherit; text-decoration: none }
.tube-card h2 a::after { content: ""; position: absolute; inset: 0; z-index: 1 }
.tube-card:hover { border-color: var(--primary) }
.tube-contents { display: grid; grid-template-columns: minmax(0, 3fr) minmax(0, 2fr); align-items: start; gap: 2rem 3.5rem }
.sources .entry > div { flex-basis: 10rem }
.mark {
  max-width: 36rem;
  margin-top: 0.25rem;
  color: var(--muted-foreground);
  font-size: 0.85rem;
  white-space: normal;
  overflow-wrap: anywhere;
}
.actions { --gap: 0.5rem; margin-top: 0.4rem }
td:has(.mark, .actions) { padding-block: 0.5rem }
.tube-card.retired { opacity: 0.65 }
.tube-age { display: grid; margin-top: auto; font-size: 0.85rem }
.day-picker [type=date] { width: auto }
.day-picker [type=range] { flex: 1 1 12rem; max-width: 32rem }

/* Runs */
main > .alert { max-width: none }
.notice { display: flex; flex-wrap: wrap; align-items: baseline; gap: 0.25rem 0.75rem }
.notice > svg { flex: none; align-self: start }
.notice > :is(a, button, .actions) { margin: 0 0 0 auto }
.notice > p { flex: 1 1 15rem; max-width: none; margin: 0; overflow-wrap: anywhere }
.notice small { display: block; white-space: pre-wrap }
.notes { max-width: none }
.notes textarea { min-height: 10rem }
.notes small { display: flex; align-items: center; gap: 0.4rem }
.badge { letter-spacing: normal }
.entry { flex-wrap: wrap }
.entry > div { flex: 1 1 16rem }
a.entry-title { color: inherit }
.entry-title { font-weight: 600; text-decoration: none; overflow-wrap: anywhere }
a.entry-title:hover { text-decoration: underline }
.entry small, .ruled-out small { white-space: normal; overflow-wrap: anywhere }
.entry-elements { display: flex; flex-wrap: wrap; align-items: center; gap: 0.25rem 0.5rem; font-size: 0.85rem }
.entry.replacement .entry-title { color: var(--success) }
.needed-by { flex-wrap: nowrap; color: var(--muted-foreground); font-size: 0.85rem }

.facts { display: grid; grid-template-columns: auto 1fr; align-items: center; align-content: start; gap: 1rem 2rem }
.facts dt { color: var(--muted-foreground) }
.facts dd { margin: 0 }
@media (width < 36rem) {
  .facts { grid-template-columns: 1fr; gap: 0.25rem }
  .facts dd:not(:last-child) { margin-bottom: 0.75rem }
}

/* Reserving */
.planner { display: grid; grid-template-columns: minmax(0, 23rem) minmax(0, 1fr); align-items: start; gap: 2rem 3.5rem }
.pair { display: grid; grid-template-columns: 1fr 1fr; gap: 1rem }
.element-field { display: grid; gap: 0.25rem }
.option-symbol { display: inline-block; width: 1.75rem }
.picker { --popover-width: min(38rem, 96vw); overflow-x: auto }
.picker .periodic { min-width: 32rem }
.picker .cell:hover { background: var(--fill); color: var(--ink) }
.suggestion { justify-content: space-between }
.finder { --gap: 1.5rem; align-items: center }
.finder label { display: flex; align-items: center; align-self: center; gap: 0.5rem; min-height: 0; margin: 0; padding: 0 }
.offers, .offer { --gap: 0.75rem }
.offer > *, .tube-card > * { margin-block: 0 }
.offers > h3 { margin-top: 1rem }
.offers[aria-busy=true] { opacity: 0.6 }
.starts { display: grid; grid-template-columns: repeat(auto-fill, minmax(7.5rem, 1fr)); gap: 0.5rem }
.starts button { display: grid; gap: 0; height: auto; padding-block: 0.4rem }
.starts [aria-pressed=true] { background: var(--primary); color: var(--primary-foreground) }
.starts small { color: inherit; font-weight: 400 }

.decision {
  position: sticky;
  bottom: 0;
  display: grid;
  grid-template-columns: 11rem auto 1fr auto;
  align-items: end;
  gap: 1rem;
  max-width: none;
  padding: 1rem;
  box-shadow: 0 4px 24px rgb(0 0 0 / 0.12);
}
.decision [role=status] { display: grid; align-self: center; gap: 0.25rem }
.decision:focus { outline: none }
.decision > button { align-self: end }
.decision p { margin: 0 }
.decision .form-error { grid-column: 1 / -1 }

@media (width < 56rem) {
  .planner, .decision, .tube-contents, .people { grid-template-columns: minmax(0, 1fr) }
  .decision { position: static; box-shadow: none }
}

/* The week's chart */
.chart { display: block; padding: 0; overflow-x: auto }
.lane { display: grid; grid-template-columns: 11rem 1fr; min-width: 62rem }
.lane + .lane { border-top: 1px solid var(--border) }
.lane-name {
  position: sticky;
  left: 0;
  z-index: 3;
  display: grid;
  align-content: center;
  padding: 0.5rem 1rem;
  border-right: 1px solid var(--border);
  background: var(--card);
}
.lane-name small { display: -webkit-box; overflow: hidden; -webkit-box-orient: vertical; -webkit-line-clamp: 2 }
.track { position: relative; min-height: 5.25rem; overflow: hidden }
.track > * { position: absolute }
.heading .track { min-height: 2.5rem }

.day { inset-block: 0 }
.day + .day { border-left: 1px solid var(--border) }
.day.weekend { background: color-mix(in oklab, var(--muted) 55%, transparent) }
.heading .day { display: flex; align-items: center; justify-content: center; gap: 0.35rem; color: var(--muted-foreground) }
.heading .day b { color: var(--foreground) }
.heading .today, .heading .today b { color: var(--primary-text) }
.now { inset-block: 0; border-left: 2px solid var(--primary); opacity: 0.6; pointer-events: none }

.bar { top: 0.6rem; height: 2.65rem; min-width: 0.4rem; border-radius: 5px; background: var(--accent); box-shadow: 0 0 0 1px var(--card) }
.bar a { display: grid; align-content: center; height: 100%; color: inherit; font-size: 0.8rem; line-height: 1.25; text-decoration: none }
.bar a > * { overflow: hidden; padding-left: min(0.4rem, 15%); color: inherit; font-size: inherit; text-overflow: ellipsis; white-space: nowrap }
.bar.run:hover { filter: brightness(0.94) }
.bar.mine { background: var(--primary); color: var(--primary-foreground) }
.bar.finished { opacity: 0.7 }
.bar.at-risk {
  background: repeating-linear-gradient(135deg, var(--destructive-soft) 0 6px, var(--card) 6px 10px);
  color: var(--destructive);
  box-shadow: inset 0 0 0 1.5px var(--destructive);
}
.bar.new-tube { display: grid; place-content: center; overflow: hidden; background: var(--success); color: var(--card) }
.new-tube svg { width: 0.75rem; height: 0.75rem }

.phase {
  bottom: 0.5rem;
  height: 1.15rem;
  overflow: hidden;
  border-left: 1px solid var(--card);
  background: color-mix(in oklab, #d99a2b calc(14% + var(--count, 4) * 5%), var(--card));
  font-size: 0.72rem;
  font-weight: 600;
  line-height: 1.15rem;
  container-type: inline-size;
}

/* A list that doesn't fit is cut between symbols, since "Co" cut short would read as carbon. */
.phase > span { display: -webkit-box; padding-left: 0.4rem; overflow: hidden; -webkit-box-orient: vertical; -webkit-line-clamp: 1 }
@container (width < 2.5rem) { .phase > span { opacity: 0 } }

.phase.clean { background: var(--success-soft); color: var(--success); font-weight: 400 }

.legend { --gap: 0.5rem 1.5rem; padding: 0; color: var(--muted-foreground); font-size: 0.85rem; list-style: none }
.legend li { display: flex; align-items: center; gap: 0.4rem; margin: 0 }
.legend span { width: 1.25rem; height: 0.8rem; border-radius: 3px }
.centered { max-width: none; text-align: center }

@media (width < 40rem) {
  .lane { grid-template-columns: 6.5rem 1fr; min-width: 54rem }
  .lane-name { padding-inline: 0.6rem }
}

@import "stet/look";

@palette { color: #1d6a5c; gray: warm }

:root {
  --radius: 0.625rem;
  --font-heading: "Iowan Old Style", "Palatino Linotype", Charter, Georgia, serif;
}

h1 { font-size: 2rem }
h1, h2, h3, li { overflow-wrap: anywhere }

/* Each kind of course has one color, on its badge and on a timeline. */
.kind-language { --kind-tint: var(--tint-1); --kind-ink: var(--ink-1) }
.kind-training { --kind-tint: var(--tint-2); --kind-ink: var(--ink-2) }
.kind-safety { --kind-tint: var(--tint-3); --kind-ink: var(--ink-3) }
.kind-exam { --kind-tint: var(--tint-4); --kind-ink: var(--ink-4) }
.badge.kind { background: var(--kind-tint); color: var(--kind-ink) }
.step-number {
  display: grid;
  flex: none;
  place-content: center;
  width: 1.4rem;
  height: 1.4rem;
  border-radius: 50%;
  background: var(--kind-tint);
  color: var(--kind-ink);
  font-size: 0.75rem;
  font-weight: 650;
}

.back {
  display: flex;
  align-items: center;
  gap: 0.25rem;
  width: fit-content;
  margin-bottom: 0.5rem;
  text-decoration: none;
}

.status::before { flex: none }
.cards { display: grid; grid-template-columns: repeat(auto-fit, minmax(16rem, 1fr)); gap: 1rem }
.cards.tiles { grid-template-columns: repeat(auto-fill, minmax(min(19rem, 100%), 1fr)) }
.tiles h2 a { color: inherit; font: 600 1.25rem var(--font-heading) }
.cards > * { align-content: start }
.notes { max-width: 70ch; white-space: pre-wrap; overflow-wrap: anywhere }

/* A name, with a line of detail under it. */
.person { display: flex; align-items: center; gap: 0.75rem }
.holding, .time-away { flex-wrap: nowrap }
.titled > * { margin: 0 }
.titled > :first-child { font-weight: 550 }
.titled > small { display: block; color: var(--muted-foreground) }

.links { display: flex; flex-wrap: wrap; gap: 0.375rem; margin: 0; padding: 0; list-style: none }
.links a {
  display: block;
  padding: 0.125rem 0.625rem;
  border-radius: 0.75rem;
  background: var(--selected);
  color: var(--primary-text);
  text-decoration: none;
}
.links a:hover { text-decoration: underline }

/* A dialog may be opened from a table's cell, whose styles it would inherit. */
.form-dialog { width: 32rem; text-align: start; white-space: normal }
.short-form { max-width: 28rem }
.long-form { width: 100%; max-width: 44rem; margin-inline: auto }
form .columns { --column-width: 10rem; --gap: 1rem }
.picker { display: grid; gap: 0.375rem }
.picker > span { font-weight: 500 }
.start-dates { display: flex; flex-wrap: wrap; align-items: start; gap: 0.5rem }

@media print {
  .unprinted, .titled > .unprinted, .back { display: none }
}

.welcome { display: grid; justify-items: center; gap: 0.5rem; margin-block: 6vh 1.5rem; text-align: center }
.welcome svg { width: 3rem; height: 3rem; color: var(--primary-text) }
.sign-in { width: 100%; max-width: 24rem; margin-inline: auto }
.signed-out { visibility: hidden }
.sign-in-again { width: 26rem; border: 0; background: none; box-shadow: none }
.sign-in-again[open] { display: grid; gap: 1rem }
.sign-in-again > .row { order: -1 }
.sign-in-again::backdrop { background: var(--background) }
fieldset[name=code] { display: contents }

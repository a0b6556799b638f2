@import "stet/look";

/* The build works out the page's colors from this yew green. */
@palette { color: #3f5f4a; gray: warm }

:root {
  --font-size: 16px;
  --font-heading: "Iowan Old Style", "Palatino Linotype", Palatino, Charter, Georgia, serif;

  /* What a place is used for has the same color wherever it's drawn. */
  --buried: #4a3728;
  --kept: #e2b04e;
  --booked: #a9c9e4;
  --free: #f7f3e8;
  --closing: repeating-linear-gradient(135deg, #5d84a8 0 2px, #d5e3ee 2px 7px);
  --closed: repeating-linear-gradient(135deg, #8d8377 0 2px, #b9b0a3 2px 7px);
}

h1, h2, .brand { font-family: var(--font-heading); letter-spacing: 0 }
h2 { font-size: 1.3rem }
main { overflow-wrap: break-word }

/* These hold what people have typed. `anywhere` also stops a long word from widening a grid. */
main :is(h1, h2, p, q, li > div), .choices span { overflow-wrap: anywhere }
.warning-box :is(button, .badge) { max-width: 100%; height: auto; white-space: normal; overflow-wrap: anywhere }
.list small { white-space: normal }

dialog:not(.sign-in-again) { width: min(32rem, 100% - 2rem) }
dialog form > p { margin-block: 0 }
dialog input[role=combobox] { width: 100% }

.lobby { max-width: 26rem; padding-block: 10vh 2rem }
.lobby > hgroup { align-items: center; text-align: center }
.lobby > hgroup svg { width: 2.75rem; height: 2.75rem; color: var(--primary-text) }

.sign-in { width: 100%; margin-inline: auto }
.signed-out { visibility: hidden }
.sign-in-again { width: 26rem; border: 0; background: none; box-shadow: none }
.sign-in-again[open] { display: grid; gap: 1rem }
.sign-in-again > .row { order: -1 }
.sign-in-again::backdrop { background: var(--background) }

.pair { display: grid; grid-template-columns: 1fr 1fr; gap: 1rem; align-items: start }

/* A grave's drawing, with what's said about it alongside, or below on a narrow screen. */
.beside-drawing { display: grid; grid-template-columns: minmax(0, 1fr); gap: 2rem 2.5rem; align-items: start }
.beside-drawing > .stack:last-child { --gap: 1.75rem }
.beside-drawing section { display: grid; gap: 0.5rem }
.beside-drawing section > header { display: flex; align-items: center; justify-content: space-between; gap: 1rem }

@media (min-width: 56rem) {
  .beside-drawing { grid-template-columns: minmax(0, 5fr) minmax(0, 6fr) }
}

@media (min-width: 56rem) and (min-height: 48rem) {
  .beside-drawing > aside { position: sticky; top: 4.5rem }
}

@media print {
  main :is(button, .button) { display: none }
  .shell:has(> .one-sheet) > header { display: none }
}

/* Radio buttons that each have a name and a line of explanation. */
.choices { display: grid; gap: 0.4rem }
.choices > label { padding: 0.55rem 0.75rem; border: 1px solid var(--border); border-radius: var(--radius); background: var(--card) }
.choices > label:has(:checked) { border-color: var(--primary-text); box-shadow: 0 0 0 1px var(--primary-text) }
.choices > label > span { display: flex; flex: 1; flex-wrap: wrap; align-items: baseline; justify-content: space-between; gap: 0 1rem }
.choices.compact { grid-template-columns: repeat(auto-fill, minmax(9.5rem, 1fr)) }

@import "stet/look";

/* The build works out the page's colors from this yew green. */
@palette { color: #3f5f4a; gray: warm }

:root {
  --font-size: 16px;
  --font-heading: "Iowan Old Style", "Palatino Linotype", Palatino, Charter, Georgia, serif;

  /* What a place is used for has the same color wherever it's drawn. */
  --buried: #4a3728;
  --kept: #e2b04e;
  --free: #f7f3e8;
  --closed: repeating-linear-gradient(135deg, #8d8377 0 2px, #b9b0a3 2px 7px);
}

h1, h2, .brand { font-family: var(--font-heading) }
main { overflow-wrap: break-word }
dialog:not(.sign-in-again) { width: min(32rem, 100% - 2rem) }

.lobby { max-width: 26rem; padding-block: 10vh 2rem }
.lobby > hgroup { text-align: center; justify-items: center }
.lobby > hgroup svg { width: 2.75rem; height: 2.75rem; color: var(--primary-text) }

.sign-in { width: 100%; margin-inline: auto }
.signed-out { visibility: hidden }
.sign-in-again { width: 26rem; border: 0; background: none; box-shadow: none }
.sign-in-again[open] { display: grid; gap: 1rem }
.sign-in-again > .row { order: -1 }
.sign-in-again::backdrop { background: var(--background) }
fieldset[name=code] { display: contents }

.pair { display: grid; grid-template-columns: 1fr 1fr; gap: 1rem; align-items: start }

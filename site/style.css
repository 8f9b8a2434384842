@import "stet/look";

/* The app is a quiet slate, so that the only strong colors are the two sides'. */
@palette { color: #3f4c6b; gray: warm }

:root {
  --font-size: 15px;
  --font-heading: "Iowan Old Style", "Palatino Linotype", Charter, Georgia, serif;
}

h1 { font-size: 2rem }
h2 { font-size: 1.3rem }
h2, h3, p { margin-block: 0 }
hgroup > p { margin-top: 0.25rem }
.flow > section { display: grid; gap: 1rem; border-top: 0 }
main { overflow-wrap: anywhere }

/* Whatever has to stay clear of the page's bars works out its room from these. The two heights only
   repeat the look's, so change them if a bar's height changes. The nav bar is at the bottom on a
   phone, which for the look is up to 48rem wide. total_bar.css has the room for the total's bar. */
:root {
  --top-bar-height: 3.25rem;
  --nav-bar-height: 3.5rem;
  --bar-gap: 0.5rem;
}

/* Whatever has the focus is scrolled clear of the top bar, and of the nav bar on a phone. The look
   only does that for a shell that's directly in the body, which this app's isn't. */
:root:has(main :focus) { scroll-padding-block: calc(var(--top-bar-height) + var(--bar-gap)) var(--bar-gap) }

@media (max-width: 48rem) {
  :root:has(main :focus) { scroll-padding-bottom: calc(var(--nav-bar-height) + var(--bar-gap) + env(safe-area-inset-bottom)) }
}

/* Whatever belongs to a side is drawn in that side's color. Neither looks like a warning. */
.side-first { --side: light-dark(#0b7074, #5fd0cf); --side-tint: light-dark(#e6f4f3, #11302f) }
.side-second { --side: light-dark(#8a3f92, #e0a6e6); --side-tint: light-dark(#f7edf8, #35203a) }

.two-sides { display: grid; grid-template-columns: repeat(auto-fit, minmax(min(14rem, 100%), 1fr)); gap: 0.75rem }
.two-sides[hidden] { display: none }
.side-panel { padding: 1rem; border-radius: var(--radius); background: var(--side-tint) }
.side-first input[type=range] { @palette { color: #0b7074; gray: warm } }
.side-second input[type=range] { @palette { color: #8a3f92; gray: warm } }
.side-name { color: var(--side); font-weight: 600 }

.bar { display: flex; height: 0.5rem; overflow: hidden; border-radius: 0.25rem; background: var(--side-tint); print-color-adjust: exact }
.bar > * { background: var(--side) }

/* Text that someone typed keeps its line breaks. */
.typed { white-space: pre-line }

/* This heading only has the focus so that its dialog opens at the top. */
dialog h2:focus { outline: none }

.form-page { width: 100%; max-width: 40rem; margin-inline: auto }

@media screen {
  .print-only { display: none }
}

@media print {
  .screen-only { display: none !important }
}

.sign-in { width: 100%; max-width: 24rem; margin-inline: auto }
.signed-out { visibility: hidden }
.sign-in-again { width: 26rem; border: 0; background: none; box-shadow: none }
.sign-in-again[open] { display: grid; gap: 1rem }
.sign-in-again > .row { order: -1 }
.sign-in-again::backdrop { background: var(--background) }
fieldset[name=code] { display: contents }

@import "stet/look";

/* The build works out the page's colors from this one. `stet doc PAGE-PARTS.look` has the other settings, and the classes. */
@palette { color: #2f56c7 }

/* A date has the same color wherever it's drawn. */
:root {
  --usual: light-dark(#2f56c7, #8aa6f5);
  --on-usual: light-dark(#fff, #0d1733);
  --elsewhere: light-dark(#f7c04a, #e9b44c);
  --on-elsewhere: #3b2700;
  --left-over: light-dark(#c62f3e, #f4808a);
}

.usual { --fill: var(--usual); --edge: var(--usual); --ink: var(--on-usual) }
.elsewhere { --fill: var(--elsewhere); --edge: var(--elsewhere); --ink: var(--on-elsewhere) }
.left-over { --fill: transparent; --edge: var(--left-over); --ink: var(--left-over); --line: dashed }
.given-back { --fill: transparent; --edge: var(--input); --ink: var(--muted-foreground); --line: dotted }
.over, .dropped { --fill: var(--muted); --edge: transparent; --ink: var(--muted-foreground) }

/* A request's form beside its review, for a new series or a change. */
.planner { display: grid; grid-template-columns: minmax(0, 1fr); gap: 2rem; align-items: start }
.planner .review { gap: 1.25rem }
.planner .outdated { opacity: .5 }
.planner > .empty { align-self: stretch; align-content: center; border: 1px dashed var(--border); border-radius: calc(var(--radius) + 4px) }
.planner > .empty p { max-width: 26rem }

@media (min-width: 56rem) {
  .planner { grid-template-columns: 22.5rem minmax(0, 1fr) }
}

/* The one about withdrawn invitations may list many people. */
.toast[data-kind=warning] { max-height: 30vh; overflow-y: auto; overflow-wrap: anywhere; align-items: start }

/* At this width the look moves the navigation to the bottom, where it's 3.5rem high. */
@media (max-width: 48rem) {
  :root { --above-navigation: calc(4.25rem + env(safe-area-inset-bottom)) }
  .toasts { --toasts-inset: auto 1rem var(--above-navigation) auto }
  #notices { bottom: var(--above-navigation) }
}

/* A data table wraps these cells between words, and would still cut off a long one. */
table .wrap { overflow-wrap: anywhere }

.own-name { max-width: 12rem; overflow: hidden; text-overflow: ellipsis; white-space: nowrap }

.sign-in { width: 100%; max-width: 24rem; margin-inline: auto }
.signed-out { visibility: hidden }
.sign-in-again { width: 26rem; border: 0; background: none; box-shadow: none }
.sign-in-again[open] { display: grid; gap: 1rem }
.sign-in-again > .row { order: -1 }
.sign-in-again::backdrop { background: var(--background) }

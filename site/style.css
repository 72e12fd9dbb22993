@import "stet/look";

/* Green and red stand for the two sides of a case, so the app's own color is a quiet ink blue. */
@palette { color: #24508f; gray: warm }

:root {
  --font-heading: "Iowan Old Style", Charter, "Source Serif 4", Georgia, serif;
  --favorable: light-dark(#17693f, #6fd39b);
  --unfavorable: light-dark(#b0322b, #ff9a90);
}

/* An element with one of these classes takes that side, and what's in it can use the color. */
.favorable, .approve { --side: var(--favorable) }
.unfavorable, .refuse { --side: var(--unfavorable) }

.badge.outcome { background: color-mix(in srgb, var(--side) 13%, transparent); color: var(--side) }

.sides {
  display: grid;
  grid-template-columns: repeat(auto-fit, minmax(min(18rem, 100%), 1fr));
  align-items: start;
  gap: 1rem;
}

.with-aside {
  display: grid;
  grid-template-columns: minmax(0, 1fr) 19rem;
  align-items: start;
  gap: 1.25rem;
  max-width: none;
}

/* The aside runs down beside what follows it, and on a narrow screen comes before that. */
.with-aside:has(> aside) { grid-template-rows: auto 1fr }
.with-aside > aside { grid-row: span 2 }

@media (width < 68rem) {
  .with-aside { grid-template-columns: minmax(0, 1fr) }
}

.side-heading { color: var(--side); font-size: 1.05rem }

/* What someone has written keeps its line breaks. */
.typed { white-space: pre-wrap }

/* A name or a title may be one long word, so any word breaks if it must. Controls and columns would shrink to a letter if theirs could. */
body { overflow-wrap: anywhere }
button, .button, .badge, nav, table { overflow-wrap: normal }

.alert { max-width: none }

/* The dialogs that close cases */
.closing-dialog { width: 44rem }
.closing-dialog form { grid-template-columns: minmax(0, 1fr); gap: 0.9rem; max-width: none }
.closing-dialog p { max-width: none; margin: 0 }

/* The buttons stay in view, however many decisions there are to scroll through. */
.closing-dialog { padding-bottom: 0 }
.closing-dialog footer { position: sticky; bottom: 0; z-index: 2; padding-bottom: 1.25rem; background: var(--popover) }
.closing-dialog .form-error { margin-bottom: 1.25rem }
.changed { flex-basis: 100%; align-items: center; justify-content: space-between }
.changed ul { max-height: 25dvh; overflow-y: auto; margin: 0; padding: 0; list-style: none }
.changed li { margin: 0 }

/* The frame */
.brand { font-family: var(--font-heading); line-height: 1.15; white-space: normal }
.me { flex-wrap: nowrap; justify-content: space-between }
.me a { display: flex; align-items: center; gap: 0.5rem; min-width: 0; color: inherit; text-decoration: none }
.me a > .wide-only { overflow: hidden; text-overflow: ellipsis; white-space: nowrap }

/* Signing in */
.sign-in { width: 100%; max-width: 24rem; margin-inline: auto }
.signed-out { visibility: hidden }
.sign-in-again { width: 26rem; border: 0; background: none; box-shadow: none }
.sign-in-again[open] { display: grid; gap: 1rem }
.sign-in-again > .row { order: -1 }
.sign-in-again::backdrop { background: var(--background) }
.welcome { justify-items: center; margin-block: 8vh 1.5rem; text-align: center }
.welcome svg { width: 3rem; height: 3rem; margin-inline: auto; color: var(--primary-text) }

@import "stet/look";

/* The build works out the page's colors from this one. `stet doc PAGE-PARTS.look` has the other settings, and the classes. */
@palette { color: #2f6b4f; gray: warm }

:root {
  --font-heading: "Iowan Old Style", "Palatino Linotype", Palatino, Georgia, serif;
  --font-size: 15px;
  /* The red of a painted trail marker. */
  --waymark: #d04a33;
}

h1 { font-size: 2rem }
h2 { font-size: 1.3rem }
.short-form { max-width: 28rem }
.field-pair { display: grid; grid-template-columns: repeat(auto-fit, minmax(9rem, 1fr)); gap: 1rem }

.sign-in { width: 100%; max-width: 24rem; margin-inline: auto }
.signed-out { visibility: hidden }
.sign-in-again { width: 26rem; border: 0; background: none; box-shadow: none }
.sign-in-again[open] { display: grid; gap: 1rem }
.sign-in-again > .row { order: -1 }
.sign-in-again::backdrop { background: var(--background) }
fieldset[name=code] { display: contents }

.season { position: relative }
.season:hover { border-color: var(--primary-text) }
.season a { color: inherit; text-decoration: none }
.season a::after { content: ""; position: absolute; inset: 0 }
.season hgroup { flex: 1 1 16rem }
.next-step { align-items: start; justify-items: start; background: var(--selected) }
.next-step.unlucky { background: var(--secondary) }
.next-step button:not(.primary) { background: var(--card) }
.next-step > p { margin: 0 }
.next-step p { max-width: 44rem }
.stats > div { border-top: 0 }

@media (min-width: 48rem) {
  .new-hut { max-width: none; display: grid; grid-template-columns: 2fr 1fr 1fr auto; align-items: start }
  .new-hut > button { margin-top: 1.7rem }
}

.season-nav { display: flex; gap: 1.5rem; border-bottom: 1px solid var(--border) }
.season-nav a { padding-block: 0.5rem; color: var(--muted-foreground); font-weight: 550; text-decoration: none }
.season-nav a[aria-current] { color: var(--foreground); box-shadow: 0 2px var(--waymark) }

.hut-cards { display: grid; grid-template-columns: repeat(auto-fill, minmax(13rem, 1fr)); gap: 1rem }
.entry { max-width: none }
.entry .trip { flex: 1; min-width: 0; padding: 0.5rem; border: 0; background: none; box-shadow: none }
.wide-dialog { width: 44rem }
.wide-dialog input { max-width: 14rem }
.hut-picker { display: grid; grid-template-columns: repeat(auto-fill, minmax(8.5rem, 1fr)); gap: 0.5rem }
.hut-picker button { flex-direction: column; gap: 0; height: auto; padding: 0.5rem; white-space: normal }

td .link { display: inline-flex; align-items: center; gap: 0.5rem; min-width: 1.5rem; vertical-align: middle; white-space: nowrap }
@media print { dialog footer, .next-step button { display: none } }

/* Paper can't scroll, so the columns share its width and a long name breaks wherever it has to. */
@media print {
  .guest-list table { table-layout: fixed; width: 100% }
  .guest-list th:nth-child(3) { width: 4.5rem }
  .guest-list tr { break-inside: avoid }
  .guest-list :is(th, td) { padding-inline: 0.4rem }
  .guest-list :is(h2, th, td) { white-space: normal; overflow-wrap: anywhere }
  /* The chart isn't printed with the list, but its width would still shrink the page. */
  main:has(.guest-list) { overflow-x: clip }
}

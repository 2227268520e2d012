.panorama {
  display: grid;
  overflow: hidden;
  border-radius: calc(var(--radius) * 2);
  background: linear-gradient(#dcebf0, #fbeed9);
}

hgroup, svg { grid-area: 1 / 1 }
hgroup { z-index: 1; padding: 2rem }
svg { align-self: end; width: 100%; height: 13rem }

.far { fill: #a9bfc6 }
.middle { fill: #6a957f }
.near { fill: #2f6b4f }
.snow { fill: #fffdf7 }
.roof { fill: var(--waymark) }
.trail { fill: none; stroke: #fffdf7; stroke-width: 2.5; stroke-dasharray: 1 7; stroke-linecap: round }

@media (prefers-color-scheme: dark) {
  .panorama { background: linear-gradient(#14202e, #35394a) }
  .far { fill: #46586a }
  .middle { fill: #2f4f45 }
  .near { fill: #1e382d }
}

@media (max-width: 60rem) {
  hgroup { padding: 1.5rem 1.5rem 0 }
  svg { grid-row: 2; height: max(7rem, 17vw) }
}

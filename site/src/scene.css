.scene { display: block; width: 100% }
.shadow { fill: #000; opacity: 0.4 }
.worn { --tread: #45474d; --sidewall: #8b8f98 }
.fresh { --tread: #0d0e11; --sidewall: #ff3b4e }

.glow { fill: none }
.mechanic[data-stage=poised] { --helmet: var(--signal) }
.mechanic[data-stage=poised] .glow { fill: #ffd21f30; stroke: var(--signal); stroke-width: 3 }
.mechanic[data-stage=fumbling] { --helmet: var(--fumble) }
.mechanic[data-stage=fumbling] .glow { fill: #ff546840 }

.tag { fill: var(--faint); font-size: 17px; font-weight: 600; text-anchor: middle }
.tag[data-stage=poised] { fill: var(--signal) }
.delay { font-weight: 400 }

.timing-ring { fill: none; stroke: var(--signal); stroke-width: 2.5; opacity: 0.8 }
.timing-ring.is-safe { fill: #3ddc8466; stroke: var(--clear); stroke-width: 7; opacity: 1 }

.dial { fill: #07090c; stroke: #ffffff55; stroke-width: 1.5 }
.dial-fill { fill: none; stroke: #fff; stroke-width: 7 }
.spark { stroke: #ffc46b; stroke-width: 2.5; stroke-linecap: round }
.nut { fill: none; stroke: #e8ecf2; stroke-width: 4 }

.fumble-word {
  fill: var(--fumble);
  stroke: #07090c;
  stroke-width: 6;
  paint-order: stroke;
  font: italic 800 22px var(--racing);
  text-anchor: middle;
}

.ripple circle { fill: none; stroke: #fff; stroke-width: 5; opacity: 0.6 }

.ripple text {
  fill: #fff;
  stroke: #07090c;
  stroke-width: 8;
  paint-order: stroke;
  font: italic 800 68px var(--racing);
  text-anchor: middle;
}

@media (prefers-reduced-motion: reduce) {
  .ripple circle, .spark { display: none }
}

@media (max-width: 600px), (max-height: 480px) {
  .tag { font-size: 24px }
  .fumble-word { font-size: 30px }
}

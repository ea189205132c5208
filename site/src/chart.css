.chart { display: block; width: 100% }
text { fill: var(--faint); font-size: 12px; text-anchor: middle; dominant-baseline: central }
line { vector-effect: non-scaling-stroke }

.lane { fill: #ffffff08 }
.who { fill: var(--ink); font-size: 14px; text-anchor: start }
.where { font-size: 11.5px; text-anchor: end }
.group { font-size: 10px; letter-spacing: 0.12em; text-transform: uppercase }

.tick line { stroke: #ffffff14 }
.tick.is-target line { stroke: var(--clear); stroke-width: 1.5 }
.tick.is-target text { fill: var(--clear); font-weight: 700 }

.shout line { stroke: #ffffff40; stroke-dasharray: 2 3 }
.shout .tie { stroke: var(--faint); stroke-dasharray: none }
.shout circle { fill: #39414f; stroke: var(--panel); stroke-width: 1.5 }
.shout text { fill: var(--ink); font-size: 11px; font-weight: 700 }
.shout.is-early circle { fill: #c22a3d }

.reacting { fill: var(--reacting) }
.fumble { fill: var(--fumble) }
.work { fill: var(--working) }
.has-chain .attempt { opacity: 0.42 }

.chain rect { fill: var(--cause) }
.connector { stroke: var(--ink); stroke-width: 1.5 }
.branch { stroke: var(--cause); stroke-width: 1.5; stroke-dasharray: 4 3 }
.branch rect { fill: var(--cause); fill-opacity: 0.14; vector-effect: non-scaling-stroke }
.branch .join { stroke: var(--night); stroke-width: 5; stroke-dasharray: none; stroke-linecap: round }
.verb { fill: var(--night); font-size: 11px; font-weight: 700 }
.playhead { stroke: #5cc8ff; stroke-width: 2 }

@media (max-width: 600px) {
  text { font-size: 16px }
  .who { font-size: 18px }
  .where { display: none }
  .group { font-size: 13px }
  .shout circle { r: 10px }
  .shout text { font-size: 14px }
}

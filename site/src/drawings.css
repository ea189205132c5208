path { stroke-linecap: round; stroke-linejoin: round }

.tarmac { fill: #262b33 }
.apron { fill: #323843 }
.rubber { stroke: #0003; stroke-width: 34; stroke-linecap: butt }
.box-lines, .stop-marks, .arrows { fill: none; stroke: #e8ecf2; stroke-width: 5; opacity: 0.55 }
.stop-marks { stroke: var(--signal) }
.arrows { stroke-width: 12; opacity: 0.09 }

.carbon { fill: #101216 }
.livery { fill: var(--livery) }
.livery-line { fill: none; stroke: var(--livery); stroke-width: 6 }
.shade { fill: #0004 }
.stripe { fill: #f5f7fa }
.suspension { fill: none; stroke: #0b0c0f; stroke-width: 5 }
.halo { fill: none; stroke: #3a414d; stroke-width: 5 }
.visor { fill: none; stroke: #11151c; stroke-width: 5 }

.tread { fill: var(--tread); stroke: #000; stroke-width: 1.5 }
.sidewall { stroke: var(--sidewall); stroke-width: 3 }
.shine { fill: #fff; opacity: 0.07 }

.overalls { fill: var(--livery); stroke: #0007; stroke-width: 1.5 }
.arms { fill: none; stroke: color-mix(in srgb, var(--livery) 72%, black); stroke-width: 8 }
.helmet { fill: var(--helmet, #dfe4ec); stroke: #0007; stroke-width: 1.5 }
.jack { fill: none; stroke: #aab3c1; stroke-width: 6 }
.gun { fill: #c9d0db }
.gun-barrel { stroke: #7e8898; stroke-width: 7 }

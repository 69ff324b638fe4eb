.land { fill: var(--land); stroke: light-dark(#9fc9cf, #1d4048); stroke-width: 3 }

polyline { fill: none; stroke-linejoin: round; stroke-linecap: round }
.verge { stroke: light-dark(#d8ccb0, #1c1a15); stroke-width: 10 }
.road { stroke: light-dark(#fffdf8, #474136); stroke-width: 6.5 }
.junction { fill: light-dark(#b3a789, #7b725f) }

text { text-anchor: middle }

.name {
  font-size: 15.5px;
  fill: light-dark(#5a5140, #c5bba6);
  stroke: var(--land);
  stroke-width: 4;
  stroke-linejoin: round;
  paint-order: stroke;
}

.water, .bridge { font-style: italic; fill: light-dark(#44808a, #5d9aa5) }
.water { font-size: 22px; letter-spacing: 4px }
.bridge { font-size: 13px }

.hub { fill: var(--danfo); stroke: var(--ink); stroke-width: 2 }
.hub-name { font-size: 12px; font-weight: 800; fill: var(--ink) }

.bank { color: var(--panel) }
.bank rect { fill: light-dark(#4b4436, #b9af9a) }

.legend text { text-anchor: start; font-size: 15.5px; fill: light-dark(#2c5d66, #8fc0c8) }
.legend .door { fill: var(--panel); stroke: light-dark(#4b4436, #b9af9a); stroke-width: 2.5 }
.legend .trouble { fill: none; stroke: #e53728; stroke-width: 3; stroke-dasharray: 5 3.1 }

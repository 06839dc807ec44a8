svg { display: block; width: 100% }
.night { fill: #191d38 }
.day { fill: #3a2a20 }
.axis { stroke: #ffffff30 }
.bar { stroke: #ffc247; stroke-width: 4 }
.bar.sinking { stroke: #6fb2ff }
.now { stroke: var(--cream) }
text { fill: var(--faint); font-size: 10px; text-anchor: middle }
p { color: var(--faint); font-size: 0.82rem; font-variant-numeric: tabular-nums }

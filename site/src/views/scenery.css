.far-bank { fill: #08222a; opacity: 0.65 }
.river { fill: #0c3240 }
.log { fill: #3a2c24 }

.ripples, .reed, .bulrush { fill: none; stroke-linecap: round }
.ripples { stroke: #1b5260; stroke-width: 3 }
.reed { stroke: #2a5a49; stroke-width: 2.5 }
.bulrush { stroke: #5c4634; stroke-width: 9 }

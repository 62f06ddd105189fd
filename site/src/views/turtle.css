.skin { fill: #4c7058 }
.head { fill: #587f62 }
.throat { fill: #84966a; opacity: 0.55 }
.spots { fill: #e3c559 }
.shell { fill: #273a30; stroke: #586b45; stroke-width: 4 }
.socket { fill: #41624d }
.iris { fill: #f2dc98 }
.pupil { fill: var(--ink) }
.lid { fill: #6d9672; stroke: #2b4436; stroke-width: 2 }
.tear { fill: var(--tear); stroke: #fff; stroke-width: 1.5 }

.crease, .claws, .scutes, .shine, .mouth {
  fill: none;
  stroke-linecap: round;
  stroke-linejoin: round;
}

.crease { stroke: #3a5845; stroke-width: 3 }
.claws { stroke: #d9d2ad; stroke-width: 4 }
.scutes { stroke: #4a5d3e; stroke-width: 3 }
.shine { stroke: #fff; stroke-width: 10; opacity: 0.06 }
.mouth { stroke: #22382c; stroke-width: 4 }

.shutter {
  transform: scaleY(0);
  transform-box: fill-box;
  transform-origin: top;
  transition: transform 160ms;
}

.shutter.shut { transform: none }

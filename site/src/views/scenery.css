.grass { fill: #7fae5a }
.ditch { fill: #6aa6c9 }
.footpath { fill: none; stroke: #c99a76; stroke-width: 22; stroke-linejoin: round }
.ripples { stroke: #b5d8ea; stroke-width: 1.5; stroke-dasharray: 22 85; stroke-linecap: round }
.tulips { stroke-width: 7; stroke-dasharray: 0.1 10; stroke-linecap: round }
.tulips.red { stroke: #dd4b39 }
.tulips.yellow { stroke: #f7d046 }
.tulips.pink { stroke: #f3a3c2 }
.farmhouse path { stroke: #fff8ea; stroke-width: 2 }
.bricks { fill: #a5492f }
.windows { fill: #ffd975 }
.door { fill: #1f5240 }

.wall { fill: #cfcabd; stroke: #7b4632; stroke-width: 6 }
.tiles { fill: #e9f0f6 }
.slats { stroke: #c2bcae; stroke-width: 36; stroke-dasharray: 2 9 }
.hay { fill: #b9b457 }
.straws { stroke: #99983f; stroke-width: 2; stroke-dasharray: 9 7 3 12; stroke-linecap: round }
.cubicle { fill: #e5cf98; stroke: #b3a071; stroke-width: 1.5 }
.pen { fill: #b9c4c2 }
.rail { fill: none; stroke: #5f6b73; stroke-width: 3.5; stroke-linecap: round }
.sign { fill: #8e9d9b; font-size: 17px; font-weight: 700; letter-spacing: 4px; text-anchor: middle }

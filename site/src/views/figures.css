.figure { --coat: #26232a }
.figure.red { --coat: #8f4a26 }
.hide { fill: #fffdf8; stroke: #4b4540; stroke-width: 0.8 }
.patch { fill: var(--coat) }
.tail { fill: none; stroke: var(--coat); stroke-width: 1.6; stroke-linecap: round }
.muzzle { fill: #eab0a5 }
.blaze { stroke: #fffdf8; stroke-width: 2.2; stroke-linecap: round }
.flag { fill: var(--flagged) }

.clogs { stroke: #f7c600; stroke-width: 7; stroke-linecap: round }
.overalls { fill: #1456d8; stroke: white; stroke-width: 1.5 }
.cap { fill: #f3dfae; stroke: #8a6d35 }

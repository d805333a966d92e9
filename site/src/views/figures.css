.figure { --coat: #26232a }
.figure.red { --coat: #8f4a26 }
.hide { fill: #fffdf8; stroke: #4b4540; stroke-width: 0.8 }
.patch { fill: var(--coat) }
.tail { fill: none; stroke: var(--coat); stroke-width: 1.6; stroke-linecap: round }
.muzzle { fill: #eab0a5 }
.blaze { stroke: #fffdf8; stroke-width: 2.2; stroke-linecap: round }
.flag { fill: var(--flagged) }

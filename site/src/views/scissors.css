.cut { fill: none; stroke: var(--red-paper); stroke-width: 2.5; stroke-linejoin: round }
.blade { fill: #dde3e8; stroke: #4a535b; stroke-linejoin: round }
.grip { fill: none; stroke: #a8741c; stroke-width: 3.5; stroke-linecap: round }
.screw { fill: #4a535b }

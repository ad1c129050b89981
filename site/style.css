@import "stet/look";

@palette { color: #b8433c; gray: warm }

/* How each style of shape uses its color. */
.ink-solid { fill: currentColor; stroke-width: 0.6; stroke-linejoin: round }
.ink-patch { fill: currentColor; stroke: none }
.ink-glow { fill: currentColor; fill-opacity: 0.3; stroke: none }
.ink-line, .ink-current { fill: none; stroke: currentColor; stroke-width: 1.5; stroke-linecap: round }
.ink-current { stroke-width: 1.1; stroke-dasharray: 5 7; animation: flow 0.5s linear infinite }

@keyframes flow { to { stroke-dashoffset: -12 } }

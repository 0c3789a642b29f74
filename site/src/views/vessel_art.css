.shapes { position: absolute; width: 0; height: 0 }
.qvevri, .jar { display: block; max-width: 100%; overflow: visible }
.qvevri { filter: drop-shadow(0 3px 5px #0007) }

.air { fill: #2a1710 }
.rim { fill: #cf8353 }
.lid { fill: #b9b2a6 }
.lees { fill: #7d6a45 }
.stain { fill: none; stroke: #7d6a45; stroke-width: 3; stroke-linecap: round; stroke-dasharray: 14 6 3 7 }
.mark { stroke: #fff8ec; stroke-width: 1; stroke-dasharray: 3 2; vector-effect: non-scaling-stroke }
.froth { stroke: #ffe9c9; stroke-width: 6; stroke-linecap: round; stroke-dasharray: 0 5; opacity: 0.75 }
.bubble { fill: #fff9 }

.jar .wall, .jar .rim { fill: #7fa08a }
.jar .air { fill: light-dark(#e9f2e6, #4b5c50) }
.jar .lid { fill: #a9784b }
.jar .mark { stroke: var(--foreground) }

@media (prefers-reduced-motion: no-preference) {
  .wine { transition: transform 0.8s ease-in-out }
  .wine rect { transition: fill 0.8s }
  .bubble { animation: rise 3.5s linear infinite }
}

@keyframes rise {
  from { transform: translateY(22px); opacity: 0 }
  50% { opacity: 1 }
  to { transform: translateY(-10px); opacity: 0 }
}

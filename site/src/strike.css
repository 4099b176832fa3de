/* These show only while they're animated, so with reduced motion the piece simply goes. */
.volley, .fallen, .shard, .equation { opacity: 0 }

text { font-size: 36px; font-weight: 700 }

.volley { stroke-dasharray: 1 2; animation: fly 1.1s 0.35s }
.fallen { fill: var(--foe); animation: fall 0.9s }
.fallen text { fill: var(--night) }
.shard { fill: var(--foe); animation: scatter 0.7s 0.75s ease-out }
.equation { animation: proclaim 1.7s 0.9s }
.equation rect { fill: var(--night); stroke: var(--side); stroke-width: 3 }
.equation text { fill: var(--ink) }

@keyframes fly {
  from { opacity: 1; stroke-dashoffset: 1 }
  35%, 65% { opacity: 1; stroke-dashoffset: 0 }
  to { stroke-dashoffset: -1 }
}

@keyframes fall {
  from, 80% { opacity: 1; scale: 1 }
  to { scale: 1.5 }
}

@keyframes scatter {
  from, 40% { opacity: 1 }
  to { translate: 0 -110px; rotate: 140deg }
}

@keyframes proclaim {
  from { scale: 0.6 }
  12%, 85% { opacity: 1; scale: 1 }
}

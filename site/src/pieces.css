.piece { transition: transform 0.4s cubic-bezier(0.3, 0, 0.2, 1) }
.carried { transition-duration: 0.04s }
.piece text { fill: var(--night); font-size: 36px; font-weight: 700 }

.body {
  fill: var(--side);
  stroke: color-mix(in srgb, var(--side), white 55%);
  stroke-width: 3;
  filter: drop-shadow(0 5px 4px #000a);
}

.clock rect { fill: var(--night); stroke: var(--gold); stroke-width: 2 }
.pip { fill: var(--line) }
.pip.lit { fill: var(--gold) }
.due rect { stroke: #ff4d4d; stroke-width: 4 }

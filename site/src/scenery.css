.road {
  fill: none;
  stroke: url(#paving);
  stroke-width: 88;
  stroke-linecap: round;
  stroke-linejoin: round;
}

.triumph { stroke: var(--side); stroke-dasharray: 1 2; opacity: 0.22; animation: flood 2.5s 1s ease-in backwards }

@keyframes flood {
  from { stroke-dashoffset: 1 }
}

.flagstone { fill: #ffffff09 }

.numeral text { fill: #c0cae6; font-size: 30px }
.prime text { fill: #fff3d1; font-weight: 700 }
.lamps { fill: url(#lamplight) }

.shelter { fill: none; stroke: var(--gold); stroke-width: 2; stroke-dasharray: 3 7; opacity: 0.7 }
.prime .shelter { stroke-dasharray: none; opacity: 0.5 }

@media (max-width: 34rem), (max-height: 28rem) {
  .numeral text { font-size: 36px }
}

.road {
  fill: none;
  stroke: url(#paving);
  stroke-width: 88;
  stroke-linecap: round;
  stroke-linejoin: round;
}

.flagstone { fill: #ffffff09 }

.numeral text { fill: #aab6d8; font-size: 30px }
.prime text { fill: #fff3d1; font-weight: 700 }
.lamp { fill: url(#lamplight) }

.shelter { fill: none; stroke: var(--gold); stroke-width: 2; stroke-dasharray: 3 7; opacity: 0.7 }
.prime .shelter { stroke-dasharray: none; opacity: 0.5 }

@media (max-width: 34rem) {
  .numeral text { font-size: 36px }
}

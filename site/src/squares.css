.squares { position: absolute; inset: 0; display: grid; grid-template: repeat(9, 1fr) / repeat(9, 1fr) }

button { all: unset; border-radius: 22%; touch-action: manipulation; -webkit-tap-highlight-color: transparent }
button:focus-visible { outline: 2px solid var(--ink); outline-offset: -2px }
.own { cursor: grab; touch-action: none }

@media (hover: hover) {
  button:hover { background: #ffffff12 }
}

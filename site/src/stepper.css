.stepper { display: grid; grid-template-columns: repeat(4, minmax(0, 1fr)); gap: 0.5rem }
.stepper button { min-width: 0; padding-inline: 0 }
.play-on { grid-column: 1 / -1 }

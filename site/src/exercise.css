.exercise { display: grid; grid-template-columns: repeat(3, minmax(0, 1fr)); gap: 0.5rem }
.exercise button { min-width: 0; padding-inline: 0 }

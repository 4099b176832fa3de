.board { position: relative; user-select: none; -webkit-user-select: none }
.board svg { display: block; width: 100%; overflow: visible }

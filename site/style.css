@import "stet/look";

@palette { color: #c8402f }

main { position: fixed; inset: 0; overflow: hidden; user-select: none; -webkit-user-select: none; }
canvas { display: block; width: 100%; height: 100%; touch-action: none; }

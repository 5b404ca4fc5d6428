@import "stet/look";

@palette { color: #f7bf2a }

body { margin: 0; background: #17122b; }

main { display: grid; grid-template: minmax(16rem, 1fr) auto / minmax(0, 1fr); height: 100dvh; }

.street { position: relative; overflow: hidden; }
.street canvas { position: absolute; inset: 0; width: 100%; height: 100%; }

@import "stet/look";

@palette { color: #f08a3c; gray: warm }

:root {
  --font-heading: "Iowan Old Style", "Palatino Linotype", Georgia, serif;
  background: #130d0b;
}

body { background: none }

main {
  max-width: 56rem;
  margin: auto;
}

.stage {
  position: relative;
  aspect-ratio: 900 / 680;
  overflow: hidden;
  border-radius: 10px;
  cursor: pointer;
  touch-action: none;
  user-select: none;
  -webkit-user-select: none;
}

.stage canvas {
  position: absolute;
  width: 100%;
  height: 100%;
}

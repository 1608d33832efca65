@import "stet/look";

@palette { color: #1f7f9c; gray: warm }

:root {
  --font-heading: "Iowan Old Style", Palatino, Georgia, "Liberation Serif", serif;
  --radius: 10px;
}

body {
  background: light-dark(#faf5ea, #171d1f);
}

main {
  max-width: 60rem;
  margin: 0 auto;
}

.stage {
  position: relative;
  aspect-ratio: 100 / 64;
  overflow: hidden;
  border-radius: 14px;
  box-shadow: 0 6px 24px #27474d30;
}

.stage canvas {
  position: absolute;
  inset: 0;
  width: 100%;
  height: 100%;
}

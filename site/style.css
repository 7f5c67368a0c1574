@import "stet/look";

@palette { color: #b23a2c; gray: warm }

:root {
  --font-sans: "Iowan Old Style", Charter, Georgia, "Liberation Serif", serif;
  --ink: #2b2018;
  --paper: #f8efd9;
  --tape: #fbcb32;
}

@import "stet/look";
@import "./tints.css";

@palette { color: #e9b949; gray: warm }

:root {
  --font-heading: "Iowan Old Style", "Palatino Linotype", Palatino, Georgia, "Liberation Serif", serif;
  --radius: 10px;
}

body { background: #10211b; }

@import "stet/look";
@import "./styles/frame.css";
@import "./styles/board.css";
@import "./styles/editor.css";
@import "./styles/findings.css";
@import "./styles/handout.css";

@palette { color: #1f6470; gray: warm }

:root {
  --radius: 8px;
  --font-heading: "Iowan Old Style", "Palatino Linotype", Palatino, Georgia, "Liberation Serif", serif;

  --secondary: light-dark(#eee7d8, #2e2b27);
  --primary-text: light-dark(#1f6470, #7cc4d0);

  --desk: light-dark(#f4efe4, #191816);
  --slip: light-dark(#fffdf8, #262421);
  --rule: light-dark(#ddd4c1, #3d3a34);
  --faint: light-dark(#6f6757, #aaa293);
  --thread: light-dark(#1f6470, #7cc4d0);
  --rival: light-dark(#b4500f, #f4a261);
  --wrong: light-dark(#b3261e, #ff8f87);
  --right: light-dark(#2c6e3a, #86d095);
}

html, body { background: var(--desk) }

@import "stet/look";
@import "./styles/layout.css";
@import "./styles/charts.css";
@import "./styles/scoreboard.css";
@import "./styles/panels.css";

@palette { color: #2b4c9b; gray: warm }

:root {
  --font-heading: "Iowan Old Style", Charter, "Palatino Linotype", Georgia, serif;
  --paper: light-dark(#f6f3ec, #141311);
  --dot: light-dark(#6b6558, #b3ada0);
  --withheld: light-dark(#9333b8, #d99af2);
}

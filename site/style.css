@import "stet/look";
@import "./styles/frame.css";
@import "./styles/stage.css";
@import "./styles/desk.css";
@import "./styles/prints.css";
@import "./styles/small_windows.css";
@import "./styles/notices.css";

@palette { color: #b8433c; gray: warm }

:root {
  --font-heading: "Iowan Old Style", "Palatino Linotype", Palatino, Georgia, serif;
  --paper: light-dark(#fbf5e9, #211c26);
  --sheet: light-dark(#fffdf8, #2c2632);
  --rule: light-dark(#e4d7c0, #453c4d);
  --done: light-dark(#2c7a55, #6fd3a0);
  --water: light-dark(#16789a, #63c6e6);

  /* From an edge of the stage, this clears a tray, even with a touch screen's taller buttons. */
  --past-a-tray: 4.3rem;
}

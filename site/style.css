@import "stet/look";
@import "./styles/frame.css";
@import "./styles/scene.css";
@import "./styles/desk.css";
@import "./styles/cards.css";
@import "./styles/dialogs.css";
@import "./styles/toasts.css";
@import "./styles/layouts.css";

@palette { color: #8f7bff }

:root {
  --font-heading: "Iowan Old Style", "Palatino Linotype", Palatino, Georgia, "Liberation Serif", serif;
  --night: #14122e;
  --panel: #1e1b42;
  --edge: #38346b;
  --paper: #fbf3e2;
  --ink: #231d45;
  --faint: #b7b1dc;
  --alarm: #ff7a66;
  --lamp: #ffe2a3;
}

/* Whatever is drawn for a crowd takes its color from --crowd. */
.color-blue { --crowd: #5ab0ff }
.color-gold { --crowd: #ffc53d }
.color-rose { --crowd: #ff7fae }
.color-mint { --crowd: #55dfae }
.color-none { --crowd: #8d86b8 }

@media (prefers-reduced-motion: reduce) {
  .game * { animation: none !important; transition: none !important }
}

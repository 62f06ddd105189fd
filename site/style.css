@import "stet/look";

@palette { color: #2fc9b5 }

/* The broadcast is always dark, since the ribbons need a dark river to shine against. */
:root {
  color-scheme: dark;
  --background: light-dark(#fff, #06141a);
  --card: light-dark(#fff, #0d232b);
  --secondary: light-dark(#eee, #15313a);
  --muted: light-dark(#eee, #122c35);
  --border: #1e3d46;
  --ink: #06141a;
  --chalk: #f6eedb;
  --mist: #9fbfc0;
  --gold: #ffd45e;
  --tear: #b8f4ff;
  --on-air: #d92f45;
  --narrow-fonts: "Avenir Next Condensed", "Roboto Condensed", "Bahnschrift SemiCondensed",
    "Arial Narrow", "Liberation Sans Narrow", sans-serif-condensed;
  --font-display: var(--narrow-fonts), "Small Sans", sans-serif;
}

/* The page is laid out for a narrow font. Liberation Sans and Arial stand in for one at a smaller
   size. At 82% they'd be as wide as their narrow versions, but a browser may round a size up. */
@font-face {
  font-family: "Small Sans";
  src: local("Liberation Sans"), local("Arial");
  size-adjust: 80%;
}

@font-face {
  font-family: "Small Sans";
  src: local("Liberation Sans Bold"), local("Arial Bold");
  font-weight: 700;
  size-adjust: 80%;
}

@font-face {
  font-family: "Small Sans";
  src: local("Liberation Sans Italic"), local("Arial Italic");
  font-style: italic;
  size-adjust: 80%;
}

@font-face {
  font-family: "Small Sans";
  src: local("Liberation Sans Bold Italic"), local("Arial Bold Italic");
  font-weight: 700;
  font-style: italic;
  size-adjust: 80%;
}

/* The page narrows in a short window, so that the big screen and its controls fit together. */
.broadcast {
  display: grid;
  grid-template-columns: minmax(0, 1fr) max(21rem, 27%);
  gap: 12px;
  max-width: max(70rem, (100dvh - 270px) * 2.3 + 3rem);
  margin: auto;
  padding: 12px 16px 32px;
}

.panel {
  overflow: hidden;
  border: 1px solid var(--border);
  border-radius: 12px;
  background: var(--card);
}

.sidebar { display: flex; flex-direction: column; gap: 8px }
.sidebar input { width: 100% }
.sidebar .panel { flex: 1 }

.broadcast > footer { grid-column: 1 / -1; font-size: 0.82rem; color: var(--mist) }
.broadcast > footer p { margin-top: 12px }
dl.shortcuts { display: flex; flex-wrap: wrap; gap: 6px 8px; align-items: center }
dl.shortcuts dd { margin-right: 14px }

.report { padding: 14px }

.box-score { background: none }
.box-score button { white-space: nowrap }
.box-score table { margin-bottom: 8px }

.report h2 {
  margin: 0 0 8px;
  font: italic 700 1.3rem var(--font-display);
  text-transform: uppercase;
  color: var(--chalk);
}

.channels {
  display: flex;
  flex-wrap: wrap;
  gap: 0 16px;
  align-items: center;
  justify-content: space-between;
  padding-inline: 14px;
}

.channels [role="tablist"] { flex-wrap: wrap; margin: 0; border: 0; box-shadow: none }
.channels [role="tab"] { font: 700 1.05rem var(--font-display); text-transform: uppercase }
.channels p { margin: 4px 0; font-size: 0.82rem; color: var(--mist) }
.big-screen { container: big-screen / inline-size }
.big-screen [role="tabpanel"] { display: flex; flex-wrap: wrap; gap: 0; align-items: center; margin: 0; padding: 0 }
.big-screen :is(.stage, .zoomable-frame, .strip) { width: 100% }

/* Every corner of the picture is in use, so its buttons go below the card's strip, beside the key. */
.big-screen .key-in-words { flex: 1 }
.big-screen .zoomable { display: contents }
.big-screen .zoomable .zoomable-buttons { position: static; order: 1; padding: 6px 12px 6px 0 }

@media (width < 62rem) {
  .broadcast { grid-template-columns: minmax(0, 1fr); padding-inline: 8px }
}

@media (48rem <= width < 62rem) {
  /* Here it's the picture and the card's strip that have to fit a short window together. The
     picture is 1280 by 760, as in src/chart/picture.stet. */
  .broadcast { max-width: max(56rem, (100dvh - 160px) * 1280 / 760 + 18px) }
  .sidebar { width: 28rem; margin-inline: auto }
}

/* This is a phone's layout. Its 48rem, here and in the views' style sheets, has to match the
   phone_breakpoint in src/views/stage.stet, below which the picture zooms. */
@media (width < 48rem) {
  .channels [role="tablist"] { gap: 0 14px }
  .channels [role="tab"] { font-size: 0.85rem }
  .box-score :is(th, td) { padding-inline: 6px }
  .box-score :is(th, td, col):nth-child(3) { display: none }
}

/* Small letters are narrower than capitals, which lets five tabs share a row at a readable size. */
@media (width < 28rem) {
  .channels { padding-inline: 8px }
  .channels [role="tablist"] { flex: 1 1 100%; gap: 0 6px; justify-content: space-between }
  .channels [role="tab"] { font-size: clamp(0.85rem, 4.2vw, 1rem); text-transform: none }
}

@import "stet/look";

@palette { color: #2fc9b5 }

/* The broadcast is always dark, since the ribbons need a dark river to shine against. */
:root {
  color-scheme: dark;
  --background: #06141a;
  --card: #0d232b;
  --border: #1e3d46;
  --ink: #06141a;
  --chalk: #f6eedb;
  --mist: #9fbfc0;
  --gold: #ffd45e;
  --tear: #b8f4ff;
  --on-air: #d92f45;
  --font-display: "Avenir Next Condensed", "Roboto Condensed", "Arial Narrow",
    "Liberation Sans Narrow", sans-serif-condensed, sans-serif;
}

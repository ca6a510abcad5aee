@import "stet/look";
@import "./page.css";
@import "./layouts.css";

@palette { color: #1f8fb0; gray: cool }

:root {
  --font-heading: "Iowan Old Style", "Palatino Linotype", Palatino, Georgia, serif;
  --night: #0d1822;
  --inset: #142635;
  --foam: #9fe4f2;
  --ahead: #cdb8ff;
  --ahead-inset: #33266b;
  --hover-edge: #ffffff30;
  --divider: #ffffff14;

  /* art/sites.stet has the same two, for the numbers on the canvas. */
  --gain: #8ff0b0;
  --loss: #ff9d94;
}

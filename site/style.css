@import "stet/look";
@import "./styles/frame.css";
@import "./styles/forms.css";
@import "./styles/lists.css";
@import "./styles/sidebar.css";
@import "./styles/stage.css";
@import "./styles/tubesheet.css";
@import "./styles/printout.css";

@palette { color: #0f7c8a; gray: cool }

:root {
  --radius: 8px;
  --font-size: 14px;
  font-variant-numeric: tabular-nums;
}

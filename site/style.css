@import "stet/look";
@import "./styles/map.css";
@import "./styles/panels.css";
@import "./styles/side_view.css";
@import "./styles/frame.css";

@palette { color: #1f6670; gray: warm }

:root {
  --font-size: 14px;
  --spacing: 3.5px;
  --gap-color: #d92d43;
  --probe-color: #1558d6;
  --covered-color: #2b8a78;
}

/* Flights take these colors in turn, on the map and in their table. */
.flight-0 { --flight-color: #1f62d0 }
.flight-1 { --flight-color: #c25a00 }
.flight-2 { --flight-color: #8a3fc7 }
.flight-3 { --flight-color: #0a7f6f }
.flight-4 { --flight-color: #c22e86 }
.flight-5 { --flight-color: #66700f }

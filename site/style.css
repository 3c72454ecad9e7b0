@import "stet/look";
@import "./styles/frame.css";
@import "./styles/map.css";
@import "./styles/panels.css";

@palette { color: #1f6670; gray: warm }

:root {
  --font-size: 14px;
  --spacing: 3.5px;
  --gap-color: #d92d43;
  --covered-color: #2b8a78;
}

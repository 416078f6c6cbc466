@import "stet/look";
@import "./styles/drawing.css";

@palette { color: #1f6f8b; gray: cool }

@import "stet/look";
@import "./styles/frame.css";
@import "./styles/drawing.css";
@import "./styles/motion.css";
@import "./styles/editing.css";
@import "./styles/findings.css";
@import "./styles/sheet.css";

@palette { color: #1f6f8b; gray: cool }

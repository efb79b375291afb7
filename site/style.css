@import "stet/look";
@import "./paper.css";
@import "./sizes.css";

@palette { color: #27493f; gray: warm }

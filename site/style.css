@import "stet/look";
@import "./styles/studio.css";
@import "./styles/scoreboard.css";
@import "./styles/pieces.css";
@import "./styles/answers.css";

@palette { color: #ffc247 }

@import "stet/look";
@import "./styles/studio.css";
@import "./styles/stage.css";
@import "./styles/remark.css";
@import "./styles/buttons.css";
@import "./styles/sideways.css";
@import "./styles/scoreboard.css";
@import "./styles/pieces.css";
@import "./styles/answers.css";
@import "./styles/pad.css";
@import "./styles/top_bar.css";
@import "./styles/panels.css";

@palette { color: #ffc247 }

@import "stet/look";

@palette { color: #ffc93c }

canvas { display: block; width: 100%; max-width: 44rem; aspect-ratio: 1 }
#above { cursor: crosshair; touch-action: none }

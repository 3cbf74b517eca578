expect thinned("#1a0f24", 0.55) == "rgb(26 15 36 / 0.55)"

// The colors of the wheel's marks. The key and the lists have to match the canvas, so app.stet
// hands pearl and those below it to the style sheets, as variables.

// This is the page's background in style.css too.
pub const night = "#080b14"

pub const pearl: Literal = "#cfd8e6"
pub const early_color: Literal = "#8fe3ff"
pub const late_color: Literal = "#ffd479"

// Red feathers are lost on a shade of their own hue, so every bird's stays have this one. A gray
// would make the gaps in it too pale to tell from zeros.
pub const stay_color: Literal = "#0a2635"

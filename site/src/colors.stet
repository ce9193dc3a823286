// The colors of the picture, apart from the patches' tints. style.css and molecule.css repeat some
// of them for the rest of the page, but the red of its words is lighter than `alarm`.

pub const water = "#0b1c30"
pub const dark = "#08172a"  // Digits, letters and arrows, on anything bright.
pub const bond = "#3a5878"
pub const stick = "#8fb8dc"
pub const surrounding_ice = "#1d3955"
pub const waiting_oxygen = "#35618c"
pub const whole_oxygen = "#62c4f5"  // An oxygen that holds its two.
pub const waiting_hydrogen = "#7f9dbb"
pub const pinned_hydrogen = "#8fb0cf"
pub const hydrogen = "#ffffff"
pub const hover = "#ffffff66"
pub const alarm = "#ff5d62"
pub const hint = "#ffe066"
pub const supposed = "#ff9f43"

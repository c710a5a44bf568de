// The chart's colors. Amber is kept for long returns, so that nothing else competes with them.

pub const page = "#10141d"
pub const band = "#171d2a"
pub const place = "#263044"
pub const gate = "#0b0e15"
pub const outline = "#4a5876"
pub const bright = "#eef2fa"
pub const muted = "#9aa7c0"
pub const faded = "#717d96"
pub const long_return = "#ffc53d"
pub const bypass = "#5fe3a1"
pub const danger = "#ff7070"

const abilities: List<Text> = [
  "#5cc8ff", "#ff85b8", "#b5e061", "#b69cff", "#ff9d73", "#52e0d4", "#ee94f7", "#8aa4ff", "#e0cdb0",
]

// The colors repeat in a world with many abilities.
pub fn ability(number: Size) -> Text { abilities[number % abilities.size] }

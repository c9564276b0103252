pub const paper = "#f8efdb"
pub const pencil: Literal = "#5f5348"
pub const ruling = "#cdbb98"
pub const crimson = "#b3282d"
pub const gold = "#f2c14e"
pub const pale: Literal = "#d9d2e3"
pub const night = "#17111f"

// Each group has an ink for the paper, and a brighter glow for the dark.
pub table Hue | letter: Str | ink: Literal | glow: Literal {
  red         | "A"         | "#cf3a2b"    | "#ff8570"
  blue        | "B"         | "#1769c4"    | "#66c2ff"
  green       | "C"         | "#1c8043"    | "#78e29a"
  amber       | "D"         | "#b36500"    | "#ffcf5c"
  violet      | "E"         | "#7b43c9"    | "#c5a0ff"
  pink        | "F"         | "#c42a83"    | "#ff94d2"
  teal        | "G"         | "#087f8a"    | "#5ce6df"
}

pub fn hue(group: Int) -> Hue { Hue.all[group] }

pub fn ink_of(group: Int?) -> Literal {
  if group is some(sorted) { hue(sorted).ink } else { pencil }
}

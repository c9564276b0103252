pub const paper = "#f8efdb"
pub const pencil = "#5f5348"
pub const ruling = "#cdbb98"
pub const crimson = "#b3282d"
pub const gold = "#f2c14e"
pub const night = "#17111f"

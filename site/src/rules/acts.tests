import ./codes
import ./fractals

test "every act is a fair puzzle" {
  expect Act.all.map(act => act.secret().moves.size) == [3, 2, 3, 3, 4, 4, 4, 7]
}

// Players' saved arrows and shared links depend on these rows. Add to them, but never edit one.
const published = [
  ("debut", "aghfecxmlcsfvvf"),
  ("tumble", "rcvdddyuef"),
  ("plunge", "akgnesrcccoueng"),
  ("whirl", "bcgeemerfhovrcb"),
  ("stroll", "pcneeappcdldpueuyhyd"),
  ("cartwheel", "arfeewbqfeklqtbuihng"),
  ("fall", "qeyeepxrucjbjnfqghde"),
  ("finale", "aofeeczpfegtsogaghngyatceqiqtbyubvb"),
]

test "every act keeps the name and the moves that it was published with" {
  expect Act.all.size == published.size
  for index, (name, code) in published {
    expect Act.all[index].name == name
    expect codes.read_secret(code) == Act.all[index].secret()
  }
}

// Each character is one step wide and two tall. A "#" has dots, a "." has none, and a "+" has too
// few to count on. The sketches were drawn by a separate program, with its own dice.
fn expect_likeness(act: Act, left: F64, top: F64, sketch: Str) {
  rows = sketch.lines()
  var inked = Set<(Int, Int)>()
  for dot in fractals.scatter(act.secret().moves) {
    row = ((top - dot.at.y) / 2.0).floor().to_int_clamped()
    column = (dot.at.x - left).floor().to_int_clamped()
    expect rows[row][column] != '.'
    inked.add((row, column))
  }

  for row, line in rows {
    for column, mark in line.bytes {
      if mark == '#' { expect inked.has((row, column)) }
    }
  }
}

test "the stroll draws a fern" {
  sketch = """
    ...........#####+....
    .........#####+......
    .......######+.......
    ......#######........
    .....########........
    ....#########........
    ....#########........
    ...#########+........
    ..+###########.......
    .+#############......
    .+#############......
    .+##############+....
    .##############++....
    .###########+++##+...
    .+#################..
    ...############+.....
    .....########+.......
    .......###+.+........
    """
  expect_likeness(:stroll, -10.0, 16.0, sketch)
}

test "the finale draws a snowflake" {
  sketch = """
    ..................+##+..................
    ...............###+##+###...............
    ...............##########...............
    ...............##########...............
    ....+##+.......##########.......+##+....
    .###+##+###.....+######+.....###+##+###.
    .##########+....+######+....+##########.
    .#############...+####+...#############.
    .###+###########.+####+.###########+###.
    ....+####+########+##+########+####+....
    ..........+..##############..+..........
    ..........+..##############..+..........
    ....+####+########+##+########+####+....
    .###+###########.+####+.###########+###.
    .#############...+####+...#############.
    .##########+....+######+....+##########.
    .###+##+###.....+######+.....###+##+###.
    ....+##+.......##########.......+##+....
    ...............##########...............
    ...............##########...............
    ...............###+##+###...............
    ..................+##+..................
    """
  expect_likeness(:finale, -20.0, 22.0, sketch)
}

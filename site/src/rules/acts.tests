import ./codes
import ./fractals

test "every act is a fair puzzle" {
  expect Act.all.map(act => act.secret().moves.size) == [3, 2, 3, 3, 4, 4, 4, 7, 2, 3, 4, 5]
}

test "the Hall of Mirrors has just the mirror puzzles, and all but its first have both kinds of move" {
  act = each(Act.all)
  expect act.is_in_hall == act.secret().is_mirror()
  expect act.secret().moves.all(move => move.is_flipped) == (act == :glass)
}

// Players' saved arrows and shared links depend on these rows. Add to them, but never edit one.
const published = [
  ("debut", "aghfecxmlcsfvvf"),
  ("tumble", "rcvdddyuef"),
  ("plunge", "akgnesrcccoueng"),
  ("whirl", "bcgeemerfhovrcb"),
  ("stroll", "pcneeappcdldpueuyhyd"),
  ("cartwheel", "arfeewbqfeklqtbuihng"),
  ("fall", "qeyeepxrucjbjnfqghde"),
  ("finale", "aofeeczpfegtsogaghngyatceqiqtbyubvb"),
  ("glass", "ccdzkutpao"),
  ("climb", "ycxmmqhczemqlce"),
  ("dash", "qmlwdzvqmmezamevizcl"),
  ("flutter", "ddzukxixwfstahlsdmifiyqmm"),
]

test "every act keeps the name and the moves that it was published with" {
  expect Act.all.size == published.size
  for index, (name, code) in published {
    expect Act.all[index].name == name
    expect codes.read_secret(code) == Act.all[index].secret()
  }
}

// Each character is one step wide and two tall. A "#" has dots, a "." has none, and a "+" has too
// few to count on. The sketches were drawn by a separate program, with its own dice.
fn expect_likeness(act: Act, left: F64, top: F64, sketch: Str) {
  rows = sketch.lines()
  var inked = Set<(Int, Int)>()
  for dot in fractals.scatter(act.secret().moves) {
    row = ((top - dot.at.y) / 2.0).floor().to_int_clamped()
    column = (dot.at.x - left).floor().to_int_clamped()
    expect rows[row][column] != '.'
    inked.add((row, column))
  }

  for row, line in rows {
    for column, mark in line.bytes {
      if mark == '#' { expect inked.has((row, column)) }
    }
  }
}

test "the stroll draws a fern" {
  sketch = """
    ...........#####+....
    .........#####+......
    .......######+.......
    ......#######........
    .....########........
    ....#########........
    ....#########........
    ...#########+........
    ..+###########.......
    .+#############......
    .+#############......
    .+##############+....
    .##############++....
    .###########+++##+...
    .+#################..
    ...############+.....
    .....########+.......
    .......###+.+........
    """
  expect_likeness(:stroll, -10.0, 16.0, sketch)
}

test "the finale draws a snowflake" {
  sketch = """
    ..................+##+..................
    ...............###+##+###...............
    ...............##########...............
    ...............##########...............
    ....+##+.......##########.......+##+....
    .###+##+###.....+######+.....###+##+###.
    .##########+....+######+....+##########.
    .#############...+####+...#############.
    .###+###########.+####+.###########+###.
    ....+####+########+##+########+####+....
    ..........+..##############..+..........
    ..........+..##############..+..........
    ....+####+########+##+########+####+....
    .###+###########.+####+.###########+###.
    .#############...+####+...#############.
    .##########+....+######+....+##########.
    .###+##+###.....+######+.....###+##+###.
    ....+##+.......##########.......+##+....
    ...............##########...............
    ...............##########...............
    ...............###+##+###...............
    ..................+##+..................
    """
  expect_likeness(:finale, -20.0, 22.0, sketch)
}

test "the glass draws Koch's curve" {
  sketch = """
    .................######.................
    ..............#####..#####..............
    .............######..######.............
    .......#.....###........###.....#.......
    .....#####...###........###...#####.....
    ######..#######..........#######..######
    """
  expect_likeness(:glass, -20.0, 10.0, sketch)
}

test "the climb draws a frond whose leaflets alternate" {
  sketch = """
    .....................
    .........##..........
    ........+##+.........
    ........####.........
    .......#####+........
    ......+######........
    .......#######.......
    .....+#######........
    ......+########......
    ....##########.......
    .....########+##+....
    ...#..+#########.....
    ...#####+#####.......
    ....########+..+##...
    .....+######+####+...
    +####....#######.....
    ..############.......
    ...########+....+####
    ....#######.++######.
    .......++#########...
    ........+########....
    .........######+.....
    ........+##..........
    .........###.........
    """
  expect_likeness(:climb, -10.0, 26.0, sketch)
}

test "the dash draws a bolt of lightning" {
  sketch = """
    ...........####...
    .........####.....
    .........###......
    ......#######.....
    ....#########.....
    .......#+###......
    .......####+......
    ........##+#+.....
    ........#########.
    .......###.+####+.
    ....#++###..#####.
    ...#####+.....####
    .###+###....####..
    ####.###....+###..
    ##.#..##.....###+.
    ..........#######.
    ........####+.###.
    ........+..#+###..
    ...........#####..
    .............##+..
    .............#....
    """
  expect_likeness(:dash, -13.0, 20.0, sketch)
}

test "the flutter draws a butterfly" {
  sketch = """
    .##+............................+##.
    ######........................######
    ####################################
    ####################################
    ++##############+##+##############++
    +################++################+
    +##################################+
    .####+..####################..+####.
    ..+#...+####++########++####+...#+..
    .......######################.......
    .....+..+##################+..+.....
    ....+############..############+....
    .....##########......##########.....
    ......+.######........######.+......
    ........#####+........+#####........
    ..........###+........+###..........
    """
  expect_likeness(:flutter, -18.0, 16.0, sketch)
}

import ./moves { Landing, Spot }

fn hop_to(x: Int) -> Hop { Hop { from: Spot {}, to: Landing { x, y: 0 } } }

test "a repeated hop shares its arrow, and later arrows are numbered on from there" {
  var notebook = Notebook(2)
  notebook.sort(1, 0)
  expect notebook.arrows([hop_to(5), hop_to(5), hop_to(9), hop_to(5)]) == [
    Arrow { index: 0, hop: hop_to(5), group: none },
    Arrow { index: 1, hop: hop_to(9), group: 0 },
  ]
}

test "sorting an arrow into a group takes it out of its old one" {
  var notebook = Notebook(2)
  notebook.sort(0, 0)
  notebook.sort(0, 1)
  arrows = notebook.arrows([hop_to(5)])
  expect in_group(arrows, 0).is_empty() and in_group(arrows, 1).size == 1
}

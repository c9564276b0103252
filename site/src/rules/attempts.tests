import ./acts { Act }
import ./fixtures { answered, progress_of }

test "three moves earn the star for par with 14 probes, and not with 15" {
  (probe_count, stars) = each((0, 3), (14, 3), (15, 2))
  var progress = progress_of([answered(:debut, probe_count: probe_count)])
  expect progress.judge("debut", Act.debut.secret()).stars() == stars
  expect progress.stars_for("debut") == stars and progress.stars_for("tumble") == 0
}

test "work with the wrong count of frames is never given out as a puzzle's" {
  progress = progress_of([answered(:debut, probe_count: 5)])
  expect progress.attempt("debut", Act.finale.secret()).probes.is_empty()
}

type Step = probe | five_probes | wrong_show | right_show | start_over | reload

// What a player would note down about one puzzle.
data Diary {
  probe_count: Int = 0,
  has_missed: Bool = false,
  first_win: Award? = none,
  stars: Int = 0,
}

test "every win gives the first win's honors, until that puzzle is started over" (
  steps: List<(Bool, Step)>,
) {
  var progress = Progress(), diaries = [Diary {}, Diary {}]
  for (is_tumble, step) in steps {
    (act, par_probes) = if is_tumble { (Act.tumble, 10) } else { (Act.debut, 14) }
    edit diary = diaries[Int(is_tumble)]
    match step {
      :probe | :five_probes => for _ in 0..(if step == :probe { 1 } else { 5 }) {
        progress.add_unsteered(act.name, act.secret(), Probe { from: Spot {}, roll: 0 })
        diary.probe_count += 1
      }
      :wrong_show => {
        progress.set_notebook(act.name, act.secret(), Notebook(act.move_count()))
        expect progress.judge(act.name, act.secret()) == Award {}
        diary.has_missed = true
      }
      :right_show => {
        honors = diary.first_win else Award {
          is_solved: true,
          is_first_show: not diary.has_missed,
          is_within_par: diary.probe_count <= par_probes,
        }

        progress.set_notebook(act.name, act.secret(), answered(act).attempt().notebook)
        expect progress.judge(act.name, act.secret()) == honors
        diary.stars = max(diary.stars, 1 + Int(honors.is_first_show) + Int(honors.is_within_par))
        diary.first_win = honors
      }
      :start_over => {
        progress.start_over(act.name)
        diary = Diary { stars: diary.stars }
      }
      :reload => progress = json.decode<Progress>(json.encode(progress))
    }

    expect progress.stars_for(act.name) == diary.stars
    expect progress.attempt(act.name, act.secret()).probes.size == diary.probe_count
  }
}

fn hops_in(progress: Progress, act: Act) -> List<Hop> {
  replay(act.secret(), progress.attempt(act.name, act.secret()).probes).hops
}

// These are a tenth of a step apart, and few enough that probes often come back to one.
const near_spots = [Spot {}, Spot { x: 1 }, Spot { y: 1 }, Spot { x: 1, y: 1 }]

type Place = Int where 0 <= it < 4

// An older release saved each roll as it fell, so its probes can repeat at any time.
data Visit { place: Place, roll: Roll, is_by_older_release: Bool }

test "a probe repeats only if it must, and a probe for each move shows them all" (
  act: Act,
  visits: List<Visit>,
  last_place: Place,
  last_rolls: List<Roll>,
) {
  (id, secret, count) = (act.name, act.secret(), act.move_count())
  run = List.filled_by(count, at => Visit {
    place: last_place,
    roll: last_rolls.get(at) else 0,
    is_by_older_release: false,
  })

  var progress = Progress(), rests = List.filled(count, 0), made = Set<(Place, Int)>()
  for Visit { place, roll, is_by_older_release } in visits + run {
    from = near_spots[place]
    var older = copy progress
    older.add_unsteered(id, secret, Probe { from, roll })
    if is_by_older_release { progress = copy older } else { progress.probe(id, secret, from, roll) }

    hop = hops_in(progress, act).last() else panic("a probe adds a hop")
    choice = secret.moves.find_where(move => move.explains(hop)) else panic("it's a secret move")
    made_here = made.count(((other, _)) => other == place)
    if made_here == 0 or made_here == count {
      expect hops_in(progress, act) == hops_in(older, act)
    } else if not is_by_older_release {
      expect not made.has((place, choice)) or rests[choice] == 2 * count
    }

    made.add((place, choice))
    for edit rest in rests { rest += 1 }
    rests[choice] = 0
    expect rests.all(rest => rest <= 2 * count)
  }

  expect made.count(((place, _)) => place == last_place) == count
}

test "the Debut's three landings come in all six orders, equally often" {
  var orders = Map<List<Hop>, Int>()

  // Six faces in a row are as fair as the whole die, among three moves, two or one.
  for rolls in 0..216 {
    var progress = Progress()
    for roll in [rolls % 6, 100 + rolls / 6 % 6, 414 + rolls / 36] {
      progress.probe("debut", Act.debut.secret(), Spot {}, roll)
    }

    orders.get_or_insert(hops_in(progress, :debut), 0) += 1
  }

  expect orders.size == 6 and orders.all((hops, count) => Set.of(hops).size == 3 and count == 36)
}

test "the Double Tumble's second probe makes its other move, unless it's a tenth of a step away" {
  (from, expected) = each<(Spot, List<Int>)>((Spot {}, [0, 420]), (Spot { x: 1 }, [210, 210]))
  secret = Act.tumble.secret()
  var seconds = List<Hop>()
  for roll in 0..fleas.die_faces {
    var progress = Progress()
    progress.probe("tumble", secret, Spot {}, 0)
    progress.probe("tumble", secret, from, roll)
    [first, second] = hops_in(progress, :tumble) else panic("there were two probes")
    expect first.to == moves.Landing { x: -6 * moves.grains_per_step, y: moves.grains_per_step }
    seconds.push(second)
  }

  expect secret.moves.map(move => seconds.count(hop => move.explains(hop))) == expected
}

// The reach is 2 m for each second, and 2 m more.
const usual = Pace { top_speed: 2.0, tolerance: 1.0 }

// A fix whose positions lie along one line.
fn stop_at(time: F64, easts: [F64]) -> Stop {
  Stop { time, points: easts.map(east => Point { east, north: 0.0 }) }
}

fn launch_at(time: F64, east: F64) -> Spot { Spot { time, east, north: 0.0 } }

// Each fix's state, and then an x for each position that's ruled out and an o for each that's left.
fn judged(stops: [Stop], launch: Spot? = none) -> Text {
  words = judge(stops, launch, usual).map(verdict => {
    marks = verdict.ruled_out.map(is_out => if is_out { "x" } else { "o" })
    "{verdict.state.name}:{marks.join("")}"
  })

  words.join(" ")
}

test "a lone fix is settled only if it has one position" {
  expect judged([]) == ""
  expect judged([stop_at(0.0, [])]) == "lost:"
  expect judged([stop_at(0.0, [5.0])]) == "settled:o"
  expect judged([stop_at(0.0, [5.0, 6.5])]) == "open:oo"
}

test "a step may be as long as the reach on the map, and no longer" {
  first = stop_at(each(0.0, 9_999_999_996.0), [0.0])
  time = first.time + 4.0
  expect judged([first, Stop { time, points: [Point { east: -6.0, north: 8.0 }] }])
    == "settled:o settled:o"
  expect judged([first, Stop { time, points: [Point { east: -6.0, north: 8.001 }] }])
    == "open:o open:o"
}

test "a later fix rules out an earlier one's mirror image, and a stray fix is skipped" {
  stops = [
    stop_at(0.0, [-50.0, 50.0]),
    stop_at(1.0, [52.0]),
    stop_at(2.0, [300.0]),
    stop_at(3.0, [56.0]),
  ]
  expect judged(stops) == "settled:xo settled:o lost:x settled:o"
}

test "only neighbours in a track have to be within reach" {
  stops = [stop_at(1.0, [4.0]), stop_at(2.0, [8.0]), stop_at(3.0, [12.0])]
  expect judged(stops, each(none, launch_at(0.0, 0.0))) == "settled:o settled:o settled:o"
}

test "a fix that only some best tracks take is open" {
  expect judged([stop_at(0.0, [0.0]), stop_at(20.0, [30.0]), stop_at(21.0, [-30.0])])
    == "settled:o open:o open:o"
}

test "a launch chooses between tracks, even against a longer one, or may leave none" {
  stops = [stop_at(1.0, [-50.0, 50.0]), stop_at(2.0, [-50.0, 50.0])]
  expect judged(stops) == "open:oo open:oo"
  expect judged(stops, launch_at(1.0, 48.0)) == "settled:xo settled:xo"
  expect judged(stops[..] + [stop_at(3.0, [-50.0])], launch_at(1.0, 48.0))
    == "settled:xo settled:xo lost:x"
  expect judged(stops, launch_at(0.0, 0.0)) == "lost:xx lost:xx"
}

// The model lists every track, as the position that it takes from each fix. It works in whole
// metres and seconds, so nothing is rounded.
type Metres = Int where -8 <= it <= 8
type Wait = Int where 1 <= it <= 3
type Count = Int where 0 <= it <= 3
data Drawn { wait: Wait, count: Count, places: [(Metres, Metres); 3] }
data Listed { taken: List<Int?>, last: (Int, Int, Int)? }

fn Listed.size(self) -> Int { @taken.count(item => item is not none) }

fn every_track(fixes: [Drawn], launch: (Int, Int, Int)?) -> List<Listed> {
  var all: List<Listed> = [Listed { taken: [], last: launch }], time = 0
  for fix in fixes {
    time += fix.wait
    var longer = List<Listed>()
    for track in all {
      longer.push(Listed { taken: track.taken + [none], last: track.last })
      for at, (east, north) in fix.places[..fix.count] {
        if track.last is some((then, x, y))
            and (east - x).pow(2) + (north - y).pow(2) > (2 * (time - then) + 2).pow(2) {
          continue
        }

        longer.push(Listed { taken: track.taken + [some(at)], last: (time, east, north) })
      }
    }

    all = longer
  }

  all
}

test "the verdicts are those that listing every track gives" (
  drawn: [Drawn; 6],
  start: (Metres, Metres)?,
) {
  fixes = drawn[..each(2, 4, 6)]
  all = every_track(fixes, start.map(((east, north)) => (1, Int(east), Int(north))))
  most = all.map(track => track.size()).max()
  best = all.filter(track => track.size() == most)

  var stops = List<Stop>(), expected = List<Verdict>()
  for i, fix in fixes {
    places = fix.places[..fix.count]
    stops.push(Stop {
      time: F64(fixes[..i + 1].sum(earlier => Int(earlier.wait))),
      points: places.map(((east, north)) => Point { east: F64(east), north: F64(north) }),
    })

    taken = best.map(track => track.taken[i])
    state: State = if taken.any(item => item != taken[0]) {
      :open
    } else if taken[0] is none {
      :lost
    } else {
      :settled
    }

    expected.push(Verdict { state, ruled_out: List.filled_by(fix.count, at => not taken.has(at)) })
  }

  launch = start.map(((east, north)) => Spot { time: 1.0, east: F64(east), north: F64(north) })
  expect judge(stops, launch, usual) == expected
}

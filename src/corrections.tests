import ./models/marching { march }
import ./sample_surveys { fix_json, square, survey_of }
import ./waters { samples_of }

// The speed rises by 0.2 m/s for each metre down to a seabed at 120 m.
const rising: List<(F64, F64)> = [(0.0, 1450.0), (120.0, 1474.0)]

// Fixes at 20 m, 10 s apart. Beacons A to D stand at 100 m, on the corners of a square.
fn correct_dive(
  heard: [List<Ping>],
  settings: Str,
  profile: [(F64, F64)] = rising,
  side: F64 = 400.0,
) -> List<FixReport> {
  fixes = List.filled_by(heard.size, i => {
    fix_json("x", 10.0 * F64(i), 20.0, heard[i].map(ping => (ping.beacon[..], F64(ping.seconds))))
  })

  correct_all(survey.parse(survey_of(square(side, 100.0), fixes, settings, profile)))
}

fn corrected(pings: [Ping], tolerance: F64 = 1.0) -> FixReport {
  correct_dive([pings], "\"tolerance\": {tolerance}")[0]
}

// The textbook's travel time over a straight-line range, in that water.
fn ping_of(beacon: Str, range: F64) -> Ping {
  Ping { beacon, seconds: (1.0 + (0.2 * range).powi(2) / (2.0 * 1454.0 * 1470.0)).acosh() / 0.2 }
}

// The pings from A to D for a robot at this place.
fn pings_at(east: F64, north: F64) -> List<Ping> {
  [("A", 0.0, 0.0), ("B", 400.0, 0.0), ("C", 0.0, 400.0), ("D", 400.0, 400.0)].map(
    ((name, x, y)) => ping_of(name, (east - x).hypot(north - y).hypot(80.0))
  )
}

fn FixReport.statuses(self) -> List<Status> { @pings.map(ping => ping.status) }

fn FixReport.rounded(self) -> List<(F64, F64)> {
  @positions.map(position => (position.east.round_to(2), position.north.round_to(2))).sorted()
}

test "good pings give the robot's position" {
  report = corrected(pings_at(80.0, 200.0))
  expect report.rounded() == [(80.0, 200.0)] and report.disagreements.is_empty()
  expect report.statuses() == [:used, :used, :used, :used]
}

test "two pings give two positions, and both are used" {
  report = corrected(pings_at(80.0, 200.0)[..2])
  expect report.rounded() == [(80.0, -200.0), (80.0, 200.0)]
  expect report.statuses() == [:used, :used]
}

test "a late ping is inconsistent, and one from a shadow has no direct path" {
  good = pings_at(80.0, 200.0)
  late = ping_of("B", 320.0.hypot(200.0).hypot(80.0) + 30.0)
  report = corrected([Ping { beacon: "A", seconds: 9.0 }, good[0], late, good[2], good[3]])
  expect report.rounded() == [(80.0, 200.0)]
  expect report.statuses() == [:no_direct_path, :used, :inconsistent, :used, :used]
  expect not report.pings[0].is_too_short and report.positions[0].misfits[0] is none
  [only] = report.disagreements else panic("one ping disagrees")
  expect only.ping == 2 and only.against == [1, 3, 4] and only.position == 0
  expect only.metres.is_near(30.0, 0.001)
}

test "three pings that only agree in pairs are all in doubt" {
  good = pings_at(80.0, 200.0)
  report = corrected([good[0], good[1], ping_of("C", 260.0)])
  expect report.positions.size == 6 and report.rounded().has((80.0, 200.0))
  expect report.statuses() == [:inconsistent, :inconsistent, :inconsistent]
}

test "rings that don't meet give their gap and no position" {
  report = corrected([ping_of("A", 100.0), ping_of("B", 170.0)])
  expect report.positions.is_empty() and report.statuses() == [:inconsistent, :inconsistent]
  [only] = report.disagreements else panic("there's one pair")
  expect only.ping == 0 and only.against == [1] and only.metres.is_near(400.0 - 60.0 - 150.0, 0.001)
}

test "a lone ping gives a range, and a fix may have no pings" {
  report = corrected([ping_of("A", 100.0)])
  expect report.positions.is_empty() and report.statuses() == [:used]
  expect report.pings[0].paths.map(path => path.across.round_to(3)) == [60.0]
  expect corrected([]).pings.is_empty()
}

test "above a beacon, a ping may be early by the tolerance and no more" {
  others = pings_at(0.0, 0.0)[1..].map(ping => ping)
  tolerance = each(0.1, 1.0, 10.0)
  close = corrected([ping_of("A", 80.0 - 0.9 * tolerance)] + others, tolerance)
  expect close.rounded() == [(0.0, 0.0)] and close.pings[0].status == :used
  [path] = close.pings[0].paths else panic("it's given the vertical path alone")
  expect path.length == 80.0 and path.degrees == -90.0 and not close.pings[0].is_too_short
  expect path.range.is_near(80.0 - 0.9 * tolerance, 0.001)
  early = corrected([ping_of("A", 80.0 - 1.1 * tolerance)] + others, tolerance)
  expect early.pings[0].status == :no_direct_path and early.pings[0].is_too_short
}

test "an early ping doesn't get the tolerance twice" {
  // The robot is 80.9 m from A, whose ping says 79.1 m.
  report = corrected([ping_of("A", 79.1)] + pings_at(12.0, 0.0)[1..].map(ping => ping))
  expect report.statuses() == [:inconsistent, :used, :used, :used]
  expect report.disagreements.map(item => item.metres.round_to(1)) == [-1.8]
}

test "two ranges give a position if each is off by less than the survey's tolerance" {
  tolerance = each(0.1, 1.0, 10.0)
  midway = 200.0.hypot(80.0)
  close = corrected(["A", "B"].map(name => ping_of(name, midway - 0.9 * tolerance)), tolerance)
  expect close.rounded() == [(200.0, 0.0)] and close.statuses() == [:used, :used]
  apart = corrected(["A", "B"].map(name => ping_of(name, midway - 1.1 * tolerance)), tolerance)
  expect apart.positions.is_empty() and apart.statuses() == [:inconsistent, :inconsistent]
}

test "a ping only disagrees with a position if it misses by more than the survey's tolerance" {
  tolerance = each(0.1, 1.0, 10.0)
  (late, disagreeing) = each((0.9, 0), (5.0, 1))
  good = pings_at(-150.0, 200.0)
  echo = ping_of("A", 250.0.hypot(80.0) + late * tolerance)
  report = corrected(good + [echo], tolerance)
  expect report.positions.size == 1 and report.disagreements.size == disagreeing
  expect report.disagreements.all(item => item.ping == 4 and item.against == [0, 1, 2, 3])
}

test "with no position, two pings are used if each is within the tolerance of one range" {
  tolerance = each(0.1, 1.0, 10.0)
  close = corrected([ping_of("A", 200.0), ping_of("A", 200.0 + 1.9 * tolerance)], tolerance)
  expect close.positions.is_empty() and close.disagreements.is_empty()
  expect close.statuses() == [:used, :used]
  apart = corrected([ping_of("A", 200.0), ping_of("A", 200.0 + 2.1 * tolerance)], tolerance)
  expect apart.statuses() == [:inconsistent, :inconsistent]
}

test "each of a ping's paths gives its own positions" {
  profile = [(0.0, 1500.0), (50.0, 1460.0), (200.0, 1510.0)]
  channel = samples_of(profile)
  pings = [Ping { beacon: "A", seconds: 2.0 }, Ping { beacon: "B", seconds: 2.0 }]
  report = correct_dive([pings], `"tolerance": 0.01`, profile, side: 4000.0)[0]
  found = report.pings[0].paths
  expect found.size > 1 and report.statuses() == [:used, :used]
  for path in found {
    marched = march(channel, 100.0, path.degrees.to_radians(), 2.0) else panic("direct")
    expect marched.end.depth.is_near(20.0, 0.01) and marched.end.across.is_near(path.across, 0.01)
  }

  // Every ring around A crosses every ring around B, once on each side.
  expect report.positions.size == 2 * found.size * found.size
  for a in found {
    for b in found {
      east = (a.across.powi(2) - b.across.powi(2)) / 8000.0 + 2000.0
      north = (a.across.powi(2) - east.powi(2)).sqrt()
      for side in [north, -north] {
        expect report.positions.any(at => (at.east - east).hypot(at.north - side) < 0.001)
      }
    }
  }
}

type Decimetres = Int where -20 <= it <= 20
type Aside = Int where 0 <= it <= 20

test "near a beacon, a misfit is what the ping measured less the line to the position" (
  error: Decimetres,
  east: Aside,
) {
  measured = 80.0 + F64(error) / 10.0
  report = corrected([ping_of("A", measured)] + pings_at(F64(east), 0.0)[1..].map(ping => ping))
  expect not report.positions.is_empty()
  for position in report.positions {
    line = position.east.hypot(position.north).hypot(80.0)
    match position.misfits[0] {
      some(misfit) => expect misfit.is_near(measured - line, 0.001)
      none => expect measured <= 79.0
    }
  }
}

type Corner = Int where 0 <= it <= 3
type Metres = Int where 1 <= it <= 2500

test "whatever is heard, the statuses and the disagreements tell one story" (
  heard: [(Corner, Metres); 6],
) {
  pings = heard[..each(1, 3, 6)].map(((i, range)) => ping_of("ABCD"[i..i + 1], F64(range)))
  report = corrected(pings)
  expect report.pings.size == pings.size
  for at, ping in report.pings {
    expect ping.beacon == pings[at].beacon and ping.seconds == pings[at].seconds
    is_accused = report.disagreements.any(item => {
      item.ping == at or (item.position is none and item.against.has(at))
    })

    expect (ping.status == :inconsistent) == is_accused
  }
}

// The reach from one fix to the next is 22 m.
fn tracked(heard: [List<Ping>]) -> List<FixReport> { correct_dive(heard, `"top_speed": 2`) }

test "the track says which of three pings that agree in pairs is wrong" {
  good = pings_at(80.0, 200.0)
  dive = tracked([pings_at(70.0, 200.0), [good[0], good[1], ping_of("C", 260.0)]])
  expect dive[1].track == :settled and dive[1].statuses() == [:used, :used, :inconsistent]
  expect places(dive).map(point => point.east.round()) == [70.0, 80.0]
}

test "in an open fix, a ping has to agree with every position that's left" {
  good = pings_at(80.0, 200.0)
  echo = pings_at(80.0, 190.0)[2]
  dive = tracked([good, [good[0], good[1], echo]])
  expect dive[1].track == :open
    and dive[1].positions.count(position => not position.is_ruled_out()) == 3
  expect dive[1].statuses() == [:inconsistent, :inconsistent, :inconsistent]
}

test "no ping is used if every position is ruled out, but one is if there's no position" {
  here = pings_at(80.0, 200.0)
  stray = pings_at(300.0, 200.0) + [Ping { beacon: "A", seconds: 9.0 }]
  dive = tracked([here, stray, [here[0]], here])
  expect dive.map(fix => fix.track == :lost) == [false, true, true, false]
  expect dive[1].statuses()
    == [:inconsistent, :inconsistent, :inconsistent, :inconsistent, :no_direct_path]
  expect dive[2].statuses() == [:used] and dive[2].estimate is not none
  expect places(dive).size == 2
}

test "the reach takes twice the survey's tolerance" {
  (tolerance, state) = each(("5.1", State.settled), ("4.9", State.open))
  heard = [pings_at(80.0, 200.0), pings_at(110.0, 200.0)]
  dive = correct_dive(heard, `"top_speed": 2, "tolerance": ` + tolerance)
  expect dive.all(fix => fix.track == state)
}

type Heard { east: Aside, last_beacon: Corner, has_echo: Bool }

test "of what's reported without it, a track only changes statuses in fixes with positions" (
  drawn: [Heard; 3],
) {
  heard = drawn.map(item => {
    var pings = copy pings_at(10.0 * F64(item.east), 150.0)[..item.last_beacon + 1]
    if item.has_echo { pings[0].seconds += 0.03 }
    pings
  })

  alone = correct_dive(heard, `"tolerance": 1`)
  for i, fix in tracked(heard) {
    var bare = FixReport { ..fix, time: none, track: none, estimate: none }
    for edit position in bare.positions { position.ruled_out = none }
    if not fix.positions.is_empty() {
      for at, edit ping in bare.pings { ping.status = alone[i].pings[at].status }
    }

    expect bare == alone[i]
  }
}

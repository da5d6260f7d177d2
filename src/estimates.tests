const usual = Pace { top_speed: 2.0, tolerance: 1.0 }

fn stop_at(time: F64, places: [(F64, F64)] = []) -> Stop {
  Stop { time, points: places.map(((east, north)) => Point { east, north }) }
}

fn estimated(stops: [Stop], launch: Spot? = none) -> List<Estimate?> {
  of_lost_fixes(stops, tracks.judge(stops, launch, usual), usual)
}

test "an estimate lies between the nearest settled fixes, and takes the lesser bound" {
  stops = [
    stop_at(0.0, [(-5.0, 0.0)]),
    stop_at(10.0, [(0.0, -900.0), (0.0, 0.0)]),
    stop_at(14.0),
    stop_at(22.0, [(500.0, 0.0)]),
    stop_at(26.0, [(12.0, 16.0)]),
    stop_at(27.0),
    stop_at(30.0, [(12.0, 16.0)]),
  ]

  expect estimated(stops) == [
    none,
    none,
    Estimate { east: 3.0, north: 4.0, within: 15.0 },
    Estimate { east: 9.0, north: 12.0, within: 15.0 },
    none,
    Estimate { east: 12.0, north: 16.0, within: 4.0 },
    none,
  ]
}

test "an open fix neither gets an estimate nor anchors one" {
  stops = [
    stop_at(0.0, [(0.0, 0.0)]),
    stop_at(10.0, [(10.0, 5.0), (10.0, -5.0)]),
    stop_at(20.0),
    stop_at(80.0, [(40.0, 0.0)]),
  ]

  expect estimated(stops) == [none, none, Estimate { east: 10.0, north: 0.0, within: 52.0 }, none]
  expect estimated(stops[..3]) == [none, none, none]
}

test "there's no estimate before the first settled fix or after the last, even with a launch" {
  launch = each(none, Spot { time: 0.0, east: 0.0, north: 0.0 })
  expect estimated([stop_at(1.0), stop_at(2.0, [(0.0, 0.0)]), stop_at(3.0)], launch)
    == [none, none, none]
  expect estimated([], launch).is_empty()
}

type Leg { seconds: u8, degrees: u16, is_moving: Bool }

test "a robot that keeps to its top speed is as close to each estimate as it says" (
  legs: [Leg; 5],
) {
  var truths: List<Spot> = [Spot { time: 0.0, east: 0.0, north: 0.0 }]
  for i, leg in legs {
    seconds = F64(leg.seconds) + 0.5
    metres = if leg.is_moving { 2.0 * seconds } else { 0.0 }
    heading = F64(leg.degrees).to_radians()
    truths.push(Spot {
      time: truths[i].time + seconds,
      east: truths[i].east + metres * heading.sin(),
      north: truths[i].north + metres * heading.cos(),
    })
  }

  var stops = truths.map(truth => stop_at(truth.time))
  for heard in [0, 5] { stops[heard].points.push(truths[heard].point()) }
  for lost in 1..5 {
    estimate = estimated(stops)[lost] else panic("both ends are settled")
    expect truths[lost].point().distance(Point { east: estimate.east, north: estimate.north })
      <= estimate.within
  }
}

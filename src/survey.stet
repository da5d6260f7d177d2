// Reads a survey from JSON, and checks it, so that the rest of the program can rely on it.
import json { Json }
import ./rings { Point }
import ./water { Depth, Sample, Speed, Water }

pub type Name = Text
  where not it.is_blank() and not it.chars.any(c => c.is_unsafe_to_print()),
    "must be printable and not blank"

// This has room for UTM coordinates.
pub type Coordinate = F64 where -1e7 <= it <= 1e7, "must be within 10000 km of the origin"

// Sound runs the length of Norway's longest fjord in less than this.
pub type Seconds = F64 where 0.0 < it <= 150.0, "must be above 0 and at most 150 seconds"

pub type Tolerance = F64 where 0.01 <= it <= 1000.0, "must be from 0.01 to 1000 metres"

pub type Thinning = F64 where 0.01 <= it <= 10.0, "must be from 0.01 to 10 metres a second"

pub type TopSpeed = F64 where 0.01 <= it <= 100.0, "must be from 0.01 to 100 metres a second"

pub type Time = F64 where 0.0 <= it <= 1e10, "must be from 0 to 10000000000 seconds"

pub data Beacon { name: Name, east: Coordinate, north: Coordinate, depth: Depth }

// A one-way travel time from a beacon to the robot.
pub data Ping { beacon: Name, seconds: Seconds }

// The pings that the robot heard at one place.
pub data Fix { name: Name, time: Time?, depth: Depth, pings: List<Ping> }

// Where the robot is known to have been, at or before its first fix.
pub data Launch { time: Time, east: Coordinate, north: Coordinate }

data Measurement { depth: Depth, speed: Speed }

data SurveyFile {
  profile: List<Measurement>,
  seabed: Depth?,
  thinning: Thinning?,
  tolerance: Tolerance = 1.0,
  top_speed: TopSpeed?,
  launch: Launch?,
  beacons: List<Beacon>,
  fixes: List<Fix>,
}

SurveyFile is Json

// `measured` is how many speeds there were before thinning, from the surface to the seabed.
pub data Thinned { measured: Size, within: Thinning }

pub type Survey {
  pub readonly sea: Water,
  pub readonly thinned: Thinned?,
  pub readonly tolerance: Tolerance,
  pub readonly top_speed: TopSpeed?,
  pub readonly launch: Launch?,
  pub readonly beacons: List<Beacon>,
  pub readonly fixes: List<Fix>,
}

pub data Invalid { message: Text }

pub fn Beacon.point(self) -> Point { Point { east: @east, north: @north } }

pub fn Survey.beacon(self, ping: Ping) -> read Beacon {
  @beacons.first_where(beacon => beacon.name == ping.beacon) else panic("parse checked the name")
}

// If there are several faults, this names the first that it comes to, so a user sees the order of
// these checks.
pub fn parse(source: [u8]) -> Survey {
  file = decode(source)
  (sea, thinned) = water_of(file)
  check_beacons(file.beacons, sea)
  check_fixes(file.fixes, file.beacons, sea)
  check_track(file)
  Survey {
    sea,
    thinned,
    tolerance: file.tolerance,
    top_speed: file.top_speed,
    launch: file.launch,
    beacons: file.beacons,
    fixes: file.fixes,
  }
}

// This also checks each value against its own range.
fn decode(source: [u8]) -> SurveyFile {
  json.decode_strict<SurveyFile>(source, accepts_non_finite: false) catch e {
    fail Invalid { message: "{place_of(e, source)}: {e.reason}" }
  }
}

// Returns the water that the paths run through, which is thinned if the survey asks.
fn water_of(file: SurveyFile) -> (Water, Thinned?) {
  profile = file.profile.map(measured => Sample { depth: measured.depth, speed: measured.speed })
  cast = Water(profile, file.seabed) catch e { fail Invalid { message: "profile: {e.message}" } }
  within = file.thinning else return (cast, none)
  (cast.thinned(within), Thinned { measured: cast.samples.size, within })
}

fn check_beacons(beacons: [Beacon], sea: Water) {
  if beacons.is_empty() { fail Invalid { message: "beacons: needs at least one" } }

  var names = Set<Text>()
  for i, beacon in beacons {
    if names.has(beacon.name) {
      fail Invalid { message: "beacons[{i}].name: another beacon is named {beacon.name}" }
    }

    names.add(beacon.name)
    check_depth(sea, beacon.depth, "beacons[{i}].depth")
  }
}

fn check_fixes(fixes: [Fix], beacons: [Beacon], sea: Water) {
  names = Set.of(beacons.map(beacon => beacon.name))
  for i, fix in fixes {
    check_depth(sea, fix.depth, "fixes[{i}].depth")
    if fix.pings.find_where(ping => not names.has(ping.beacon)) is some(j) {
      fail Invalid {
        message: "fixes[{i}].pings[{j}].beacon: no beacon is named {fix.pings[j].beacon}",
      }
    }
  }
}

fn check_track(file: SurveyFile) {
  if file.top_speed is not none {
    check_times(file.fixes, file.launch)
  } else if file.launch is not none {
    fail Invalid { message: "launch: needs top_speed" }
  }
}

fn check_times(fixes: [Fix], launch: Launch?) {
  for i, fix in fixes {
    time = fix.time else fail Invalid { message: "fixes[{i}].time: is needed with top_speed" }
    if i > 0 and fixes[i - 1].time is some(before) and time <= before {
      fail Invalid { message: "fixes[{i}].time: must be later than the fix before, at {before} s" }
    }

    if i == 0 and launch is some(start) and start.time > time {
      fail Invalid { message: "launch.time: can't be later than the first fix, at {time} s" }
    }
  }
}

fn place_of(error: json.Error, source: [u8]) -> Text {
  if not error.path.is_empty() { return error.path }
  offset = error.offset else return "the survey"
  "line {source.first_items(offset).count(byte => byte == '\n') + 1}"
}

pub fn check_depth(sea: Water, depth: Depth, what: Str) {
  if sea.holds(depth) { return }
  fail Invalid { message: "{what}: {depth} m is below the seabed, at {sea.seabed()} m" }
}

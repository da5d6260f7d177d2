// Writes the results as text for people, or as JSON for programs.
import json { Json }
import unicode
import ./corrections { Disagreement, FixReport, PingReport }
import ./coverage { CoverageMap }
import ./map_text
import ./survey { Survey, Thinning }
import ./tracks { State }
import ./water { Sample }

// `measured` is how many speeds there were before thinning.
pub data ThinnedProfile { measured: Size, within: Thinning, kept: List<Sample> }

pub data Report {
  thinned: ThinnedProfile? = none,
  has_track: Bool = false,
  fixes: List<FixReport>,
  maps: List<CoverageMap>,
}

pub fn Report.new(
  site: Survey,
  take fixes: List<FixReport>,
  take maps: List<CoverageMap>,
) -> Report {
  thinned = site.thinned.map(was => ThinnedProfile {
    measured: was.measured,
    within: was.within,
    kept: site.sea.samples,
  })

  Report { thinned, has_track: site.top_speed is not none, fixes, maps }
}

// The part of a report that's written as JSON, under these names and in this order.
data JsonReport { profile: List<Sample>? = none, fixes: List<FixReport>, maps: List<CoverageMap> }

JsonReport is Json

pub fn Report.as_json(take self) -> Text {
  Report { thinned, fixes, maps, .. } = take self
  profile: List<Sample>? = match take thinned {
    some(ThinnedProfile { kept, .. }) => kept
    none => none
  }

  json.encode(JsonReport { profile, fixes, maps }) + "\n"
}

pub fn Report.as_text(self) -> Text {
  var sections = List<Text>()
  if @thinned is some(ThinnedProfile { measured, within, kept }) {
    sections.push("Profile: thinned from {measured} speeds to {kept.size}, within {within} m/s\n")
  }

  for fix in @fixes { sections.push(fix_text(fix)) }
  var totals = totals_text(@fixes)
  if @has_track { totals.add(track_totals_text(@fixes)) }
  sections.push(totals)
  for drawn in @maps {
    sections.push(map_text.draw(drawn, corrections.places(@fixes)))
  }

  sections.join("\n")
}

// Pings and positions are numbered from 1 here, and from 0 in JSON.
fn fix_text(fix: FixReport) -> Text {
  var text = "Fix {fix.name}, at depth {fix.depth} m: {outcome(fix)}\n"
  for at, position in fix.positions {
    text.add("  position {at + 1}: east {metres(position.east)}, north {metres(position.north)}")
    text.add(if position.is_ruled_out() { " (ruled out)\n" } else { "\n" })
  }

  if fix.track is some(state) { text.add("  track: {state.name}{estimate_text(fix)}\n") }

  var rows: List<List<Text>> = [["ping", "beacon", "seconds", "status", "corrected range (m)"]]
  for at, ping in fix.pings {
    rows.push(["{at + 1}", ping.beacon, "{ping.seconds}", ping.status.words, ranges_text(ping)])
  }

  if not fix.pings.is_empty() {
    for line in unicode.format_table(rows, []).lines() { text.add("  {line}\n") }
  }

  for item in fix.disagreements { text.add("  {disagreement_text(fix, item)}\n") }
  text
}

fn outcome(fix: FixReport) -> Text {
  match fix.positions.size {
    0 if fix.disagreements.is_empty() => "no position, as too few beacons give a range"
    0 => "no position, as the ranges don't meet"
    1 => "1 position"
    else => "{fix.positions.size} possible positions"
  }
}

fn estimate_text(fix: FixReport) -> Text {
  at = fix.estimate else return ""
  ", estimated at east {metres(at.east)}, north {metres(at.north)}, within {metres(at.within)} m"
}

fn ranges_text(ping: PingReport) -> Text {
  ranges = ping.paths.map(path => metres(path.range))
  match ranges.size {
    0 if ping.is_too_short => "none: quicker than the vertical path"
    0 => "none: no path in the water takes this time"
    1..=3 => ranges.join(" or ")
    else => "{ranges[0]} to {ranges[ranges.size - 1]}, by {ranges.size} paths"
  }
}

fn disagreement_text(fix: FixReport, item: Disagreement) -> Text {
  ping = ping_name(fix, item.ping)
  others = item.against.map(other => ping_name(fix, other)).join(", ")
  amount = metres(item.metres.abs())
  position = item.position
    else return "disagreement: the rings of pings {ping} and {others} are {amount} m apart"
  way = if item.metres > 0.0 { "long" } else { "short" }
  "disagreement: ping {ping} is {amount} m too {way} for position {position + 1}, from {others}"
}

fn ping_name(fix: FixReport, ping: Size) -> Text { "{ping + 1} ({fix.pings[ping].beacon})" }

fn totals_text(fixes: [FixReport]) -> Text {
  statuses = fixes.flat_map(fix => fix.pings.map(ping => ping.status))
  counts = corrections.Status.all.map(kind => {
    "{statuses.count(status => status == kind)} {kind.words}"
  })

  "Pings: {counts.join(", ")}\n"
}

fn track_totals_text(fixes: [FixReport]) -> Text {
  counts = State.all.map(state => "{fixes.count(fix => fix.track == state)} {state.name}")
  "Track: {counts.join(", ")}\n"
}

// Rounding first keeps a tiny negative number from printing as -0.00.
pub fn metres(amount: F64) -> Text { amount.round_to(2).to_fixed(2) }

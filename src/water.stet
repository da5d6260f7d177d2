// The water column: how fast sound travels at each depth, from the surface down to a flat seabed.

// These bounds are wider than any sea. They catch a wrong unit, and keep the arithmetic finite.
pub type Depth = F64 where 0.0 <= it <= 11_000.0, "must be from 0 to 11000 metres"
pub type Speed = F64 where 1000.0 <= it <= 2000.0, "must be from 1000 to 2000 metres a second"

pub data Sample { depth: F64, speed: F64 }

// The speed changes linearly between two samples, and the water between them is a layer. The first
// sample is at the surface, and the last is on the seabed.
pub type Water { pub readonly samples: List<Sample> } where samples.size >= 2

// The water as a path between two depths meets it. The three parts share their end samples.
pub data Column {
  above: List<Sample>,    // from the shallower depth up to the surface
  between: List<Sample>,  // from the shallower depth down to the deeper one
  below: List<Sample>,    // from the deeper depth down to the seabed
}

pub table BadProfile | message: Str {
  no_surface         | "needs a speed at depth 0"
  no_water           | "needs a speed below the surface, and a seabed deeper than 0"
  repeated_depth     | "has two speeds at the same depth"
  short_of_seabed    | "needs a speed at or below the seabed"
}

// Depths are kept to the millimetre. In a thinner layer, rounding can make the speed look uniform,
// and a uniform layer carries a level ray for any distance.
pub fn to_millimetre(depth: F64) -> F64 { depth.round_to(3) }

// The profile may be in any order. Without `seabed`, that lies at the deepest sample.
pub fn Water.new(profile: [Sample], seabed: F64? = none) -> Water {
  cast = profile
    .map(sample => Sample { ..sample, depth: to_millimetre(sample.depth) })
    .sorted_by(sample => sample.depth)
  if cast.is_empty() or cast[0].depth != 0.0 { fail BadProfile.no_surface }
  for i in 1..cast.size {
    if cast[i].depth == cast[i - 1].depth { fail BadProfile.repeated_depth }
  }

  deepest = cast[cast.size - 1].depth
  bottom = to_millimetre(seabed else deepest)
  if bottom > deepest { fail BadProfile.short_of_seabed }
  if bottom <= 0.0 { fail BadProfile.no_water }
  Water { samples: cut(cast, 0.0, bottom) }
}

pub fn Water.seabed(self) -> F64 { @samples[@samples.size - 1].depth }

pub fn Water.holds(self, depth: F64) -> Bool { 0.0 <= to_millimetre(depth) <= @seabed() }

// Sound takes the same paths in both directions, so the depths may come in either order.
pub fn Water.column(self, one: F64, other: F64) -> Column {
  require @holds(one), @holds(other)

  shallow = to_millimetre(min(one, other))
  deep = to_millimetre(max(one, other))
  Column {
    above: cut(@samples, 0.0, shallow).reversed(),
    between: cut(@samples, shallow, deep),
    below: cut(@samples, deep, @seabed()),
  }
}

// Returns the samples from `top` down to `bottom`, with one at each of those depths.
fn cut(samples: [Sample], top: F64, bottom: F64) -> List<Sample> {
  var part: List<Sample> = [sample_at(samples, top)]
  part.extend(samples.filter(sample => top < sample.depth < bottom))
  if bottom > top { part.push(sample_at(samples, bottom)) }
  part
}

fn sample_at(samples: [Sample], depth: F64) -> Sample {
  next = samples.partition_point(sample => sample.depth < depth)
  lower = samples[next]
  if lower.depth == depth { return lower }
  Sample { depth, speed: speed_between(samples[next - 1], lower, depth) }
}

fn speed_between(upper: Sample, lower: Sample, depth: F64) -> F64 {
  share = (depth - upper.depth) / (lower.depth - upper.depth)
  upper.speed + share * (lower.speed - upper.speed)
}

// Speeds are written as decimals, which floats round: 1480.2 less 1480 comes to just over 0.2. So
// thinning takes amounts that are this close, in m/s, to be equal.
const rounding = 1e-10

// Every sample between two others is within `amount` of the straight line between those two.
spec fn is_straight(samples: [Sample], top: Int, bottom: Int, amount: F64) -> Bool {
  0 <= top < bottom < samples.size and every at in top + 1..bottom {
    (upper, sample, lower) = (samples[top], samples[at], samples[bottom])
    share = (sample.depth - upper.depth) / (lower.depth - upper.depth)
    (sample.speed - (upper.speed + share * (lower.speed - upper.speed))).abs() <= amount + 1e-10
  }
}

// The indexes run down from the surface, and only pass over samples where the profile is straight.
spec fn follow(kept: [Int], samples: [Sample], amount: F64) -> Bool {
  kept.size > 0
    and kept[0] == 0
    and every i in 1..kept.size { is_straight(samples, kept[i - 1], kept[i], amount) }
}

// Drops samples, but moves the speed at no depth by more than `amount`.
pub fn Water.thinned(self, amount: F64) -> Water {
  claim identical(result.samples[0], @samples[0]) and identical(result.seabed(), @seabed())
  claim identical(result.samples, indexes_to_keep(@samples, amount).map(at => @samples[at]))

  Water { samples: indexes_to_keep(@samples, amount).map(at => @samples[at]) }
}

// This is the Douglas-Peucker algorithm. It doesn't recurse, since a zigzag would take it as many
// calls deep as there are samples.
fn indexes_to_keep(samples: [Sample], amount: F64) -> List<Int> {
  require samples.size >= 2
  claim follow(result, samples, amount) and result.last() == samples.size - 1

  // `ahead` has those that are to be kept below the last of `kept`, with the shallowest last.
  var kept: List<Int> = [0], ahead: List<Int> = [samples.size - 1]
  while ahead.last() is some(bottom) {
    invariant (ahead.first() else kept[kept.size - 1]) == samples.size - 1

    if furthest_off_line(samples, kept[kept.size - 1], bottom, amount) is some(at) {
      ahead.push(at)
    } else {
      kept.push(bottom)
      _ = ahead.pop()
    }
  }

  kept
}

// Of the samples between two others, finds the first of those that differ most from the line
// between the two, if they differ by more than `amount`.
fn furthest_off_line(samples: [Sample], top: Int, bottom: Int, amount: F64) -> Int? {
  require 0 <= top < bottom < samples.size
  claim (result is none) == is_straight(samples, top, bottom, amount)

  gaps = samples[top + 1..bottom].map(sample => {
    (sample.speed - speed_between(samples[top], samples[bottom], sample.depth)).abs()
  })

  most = try gaps.max()
  if most <= amount + rounding { return none }
  top + 1 + (gaps.find_where(gap => gap >= most - rounding) else panic("one of them is the most"))
}

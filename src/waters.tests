// Water columns that several modules' tests share.
import ./water { Sample, Water }

pub fn samples_of(points: [(F64, F64)]) -> List<Sample> {
  points.map(((depth, speed)) => Sample { depth, speed })
}

pub fn water_of(points: [(F64, F64)]) -> Water { Water(samples_of(points)) }

// Fresh water over salt water, which cools toward the seabed. Sound is fastest at 12 m.
pub fn fjord() -> Water {
  water_of([(0.0, 1445.0), (4.0, 1450.0), (12.0, 1492.0), (40.0, 1480.0), (120.0, 1476.0)])
}

// A sound channel, whose axis is at 40 m.
pub fn channel() -> Water {
  water_of([(0.0, 1500.0), (10.0, 1480.0), (40.0, 1460.0), (100.0, 1490.0)])
}

// Few speeds and round depths make ties, uniform layers and ends that lie on a sample common.
pub type SpeedStep = Int where 0 <= it <= 7
pub type DepthStep = Int where 0 <= it <= 40

// Generated water that's 100 m deep, in layers of 10 to 30 m.
pub fn layered(steps: [SpeedStep; 6]) -> Water {
  depths = [0.0, 10.0, 20.0, 40.0, 70.0, 100.0]
  Water(List.filled_by(6, i => Sample { depth: depths[i], speed: 1450.0 + 7.0 * F64(steps[i]) }))
}

pub fn depth_at(step: DepthStep) -> F64 { 2.5 * F64(step) }

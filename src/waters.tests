// Water columns that several modules' tests share.
import ./water { Sample, Water }

pub fn samples_of(points: [(F64, F64)]) -> List<Sample> {
  points.map(((depth, speed)) => Sample { depth, speed })
}

pub fn water_of(points: [(F64, F64)]) -> Water { Water(samples_of(points)) }

import ./sample_rings { at, heard }

type Close = Int where 0 <= it <= 4

test "a place has a vote for each of the most beacons that are all apart, in any order" (
  beacons: [(Close, Close); 6],
) {
  centers = beacons.map(((east, north)) => at(0.45 * F64(east), 0.45 * F64(north)))
  var most = 0
  for choice in 0..64 {
    chosen = [0, 1, 2, 3, 4, 5].filter(i => (choice >> i) % 2 == 1)
    if chosen.all(i => chosen.all(j => i == j or centers[i].distance(centers[j]) > 1.0)) {
      most = max(most, chosen.size)
    }
  }

  robot = at(30.0, 60.0)
  expect votes_at(centers.map(center => heard(center, robot)), robot, 1.0) == most
}

import ./shadows { Shadow }

test "a beacon's shadows are all listed, and one that ends says where" {
  lit = BeaconCoverage { beacon: "A", at: Point { east: 0.0, north: 0.0 }, shadows: [] }
  expect shadows_text(lit, 900.0) == "a direct path reaches the whole map"
  shadows = [Shadow { from: 100.0, to: 250.26 }, Shadow { from: 400.0, to: 900.0 }]
  expect shadows_text(BeaconCoverage { ..lit, shadows }, 900.0)
    == "no direct path from 100.0 m to 250.3 m, or from 400.0 m to past the map's edge"
}

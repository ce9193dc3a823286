import random
import ./drawn { pinwheel }
import ./growth { grow_ice }
import ./lattice { Lattice, Width }

test "the pinwheel's squares rise and fall like a chessboard's" {
  expect heights(pinwheel()) == [[0, -1, 0], [-1, 0, -1], [0, -1, 0]]
}

fn area(corners: [Point]) -> F64 {
  var twice = 0.0
  for index, a in corners {
    b = corners[(index + 1) % corners.size]
    twice += a.x * b.y - a.y * b.x
  }

  twice / 2.0
}

test "neighboring squares differ by one step, and the facets cover the sheet" (
  width: Width,
  seed: u32,
) {
  var rng = random.new(seed)
  ice = grow_ice(Lattice { width }, edit rng)
  rows = heights(ice)
  for line in 0..=width {
    for place in 0..width {
      expect (rows[line][place] - rows[line][place + 1]).abs() == 1
      expect (rows[place][line] - rows[place + 1][line]).abs() == 1
    }
  }

  pieces = facets(ice)
  expect (pieces.sum(facet => area(facet.corners)) - F64(width * width) * 10_000.0).abs() < 0.01
  expect pieces.all(facet => 0.0 <= facet.level <= 1.0 and facet.light.abs() <= 1.0)
}

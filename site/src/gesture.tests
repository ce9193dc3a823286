import ./drawn { at }

const grid = Lattice { width: 3 }

fn target(x: F64, y: F64) -> Target? {
  target_at(grid, [Point { x: 150.0, y: 243.0 }], Point { x, y })
}

test "a tap finds an oxygen, the nearer end of a bond or a badge, and nothing in between" {
  expect target(205.0, 95.0) == some(:oxygen(at(1, 0)))
  expect target(148.0, 110.0) == some(:seat(grid.seat(at(0, 0), :right)))
  expect target(152.0, 110.0) == some(:seat(grid.seat(at(1, 0), :left)))
  expect target(290.0, 165.0) == some(:seat(grid.seat(at(2, 1), :up)))
  expect target(150.0, 222.0) == some(:badge(0))
  expect target(145.0, 145.0) is none and target(10.0, 100.0) is none
}

fn swept_by(path: [(F64, F64)], stride: F64) -> List<Seat> {
  var stroke = Stroke(0, Point { x: path[0].0, y: path[0].1 }, stride)
  for (x, y) in path { stroke.move_to(grid, Point { x, y }) }
  stroke.swept
}

test "a drag sweeps each hydrogen ahead of it, however fast, and round corners" {
  path = [(100.0, 104.0), (310.0, 96.0), (300.0, 200.0)]
  expect swept_by(path, each(1.0, 12.0, 500.0))
    == [grid.seat(at(1, 0), :left), grid.seat(at(2, 0), :left), grid.seat(at(2, 1), :up)]
}

test "a drag that turns back pushes the hydrogen one way and then the other" {
  expect swept_by([(150.0, 100.0), (175.0, 100.0), (125.0, 100.0)], 8.0)
    == [grid.seat(at(1, 0), :left), grid.seat(at(0, 0), :right)]
}

test "a drag across bonds or along a diagonal moves nothing" {
  expect swept_by([(150.0, 50.0), (150.0, 350.0)], 8.0).is_empty()
  expect swept_by([(105.0, 100.0), (305.0, 300.0)], 8.0).is_empty()
}

import ./drawn { at }
import ./lattice { Width }

test "what grows is ice" (width: Width, seed: u32) {
  var rng = random.new(seed)
  expect grow_ice(Lattice { width }, edit rng).is_ice()
}

test "a shape can't jump a gap" (seed: u32) {
  var rng = random.new(seed)
  free = [at(0, 0), at(1, 0), at(1, 1), at(2, 2)]
  expect grow_shape(at(1, 1), 3, free, edit rng) == some([at(0, 0), at(1, 0), at(1, 1)])
  expect grow_shape(at(1, 1), 4, free, edit rng) is none
}

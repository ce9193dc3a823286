import ./drawn { at }
import ./lattice { Width }

test "what grows is ice" (width: Width, seed: u32) {
  var rng = random.new(seed)
  expect grow_ice(Lattice { width }, edit rng).is_ice()
}

test "a shape can't jump a gap" (seed: u32) {
  var rng = random.new(seed)
  free = [at(1, 1), at(1, 2), at(2, 2), at(3, 3)]
  expect grow_shape(at(2, 2), 3, free, edit rng) == some([at(1, 1), at(1, 2), at(2, 2)])
  expect grow_shape(at(2, 2), 4, free, edit rng) is none
}

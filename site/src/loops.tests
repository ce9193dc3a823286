import ./drawn { at, pinwheel }

fn loop_with(patches: [Patch], marks: Sheet) -> Loop? {
  ice = pinwheel()
  LoopSearch { ice, marks, patches }.shortest([ice.lattice.seat(at(1, 1), :right).bond])
}

fn patch_of(take oxygens: List<Oxygen>) -> Patch {
  Patch { lean: pinwheel().total_lean(oxygens), oxygens }
}

test "reversing a loop gives other ice" {
  found = loop_with([], Sheet(pinwheel().lattice)) else panic("no loop")
  changed = found.reversed_in(pinwheel())
  expect found.seats.size == 4 and changed.is_ice() and changed != pinwheel()
}

test "a pin settles a loop, and so does a patch that has part of it, but not one that has it all" {
  var marks = Sheet(pinwheel().lattice)
  expect loop_with([patch_of([at(1, 1), at(1, 2)])], marks) is none
  expect loop_with([patch_of(marks.lattice.oxygens())], marks) is not none
  marks.put(marks.lattice.seat(at(2, 1), :right))
  expect loop_with([], marks) is none
}

import ./drawn { at, pinwheel }

test "an answer has to keep the pins and give each patch its lean" {
  ice = pinwheel()
  blank = Sheet(ice.lattice)
  top = [at(1, 1), at(1, 2)].list()
  expect Clues { pinned: blank, patches: [Patch { oxygens: top, lean: Lean {} }] }.are_met_by(ice)

  leaning = Patch { oxygens: top, lean: Lean { right: 0, down: 2 } }
  expect not Clues { pinned: blank, patches: [leaning] }.are_met_by(ice)

  var pinned = blank
  pinned.put(ice.lattice.seat(at(1, 1), :up))
  expect Clues { pinned }.are_met_by(ice)
  pinned.put(ice.lattice.seat(at(1, 1), :right))
  expect not Clues { pinned }.are_met_by(ice)
}

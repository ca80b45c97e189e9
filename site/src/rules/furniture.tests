import ./helpers { plan_of }

fn kinds(pieces: [Piece]) -> List<Kind> { pieces.map(piece => piece.kind) }

test "every kind is recognized, either way round" {
  across = plan_of("###.##.# ###.##.. ........ ####.### ........ ##......")
  expect kinds(finished_pieces(across))
    == [:dining_table, :round_table, :side_table, :long_sofa, :sofa, :loveseat]

  upright = plan_of("##.#.#.# ##.#.#.# ##.#.#.. ...#....")
  expect kinds(finished_pieces(upright)) == [:dining_table, :long_sofa, :sofa, :loveseat]
}

test "a piece isn't found while it could still grow" {
  expect survey(plan_of("##? ..?"), [:sofa, :loveseat])
    == Survey { found: [], missing: [:sofa, :loveseat], misfits: [] }

  closed = survey(plan_of("##. ..?"), [:sofa, :loveseat])
  expect closed.found
    == [Piece { kind: :loveseat, area: Area { left: 0, top: 0, width: 2, height: 1 } }]
  expect closed.missing == [:sofa] and closed.misfits.is_empty()
}

test "shapes that aren't in the inventory are misfits" {
  inventory: List<Kind> = [:round_table, :loveseat, :side_table]
  expect survey(plan_of("###? ????"), inventory).misfits.size == 3
  expect survey(plan_of("##. #.."), inventory).misfits.size == 3
  expect survey(plan_of("##? #??"), inventory).misfits.is_empty()
}

test "pieces can't touch at a corner" {
  expect survey(plan_of("#. .#"), [:side_table, :side_table]).misfits.size == 2
  expect survey(plan_of("#.? ?#?"), [:round_table]).misfits.size == 2
}

test "if there's one too many of a kind, they're all in doubt" {
  seen = survey(plan_of("#.#.##"), [:loveseat, :side_table])
  expect kinds(seen.found) == [:loveseat] and seen.missing == [:side_table]
  expect seen.misfits == [Cell { x: 0, y: 0 }, Cell { x: 2, y: 0 }]
}

test "a piece can stand wherever it's inside the walls" {
  room = plan_of("... ...")
  expect Kind.all.map(kind => Int(kind.placements(room).size)) == [1, 2, 0, 2, 7, 6]
}

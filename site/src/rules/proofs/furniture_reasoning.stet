part of furniture_reasoning

// No cell under the piece is marked as floor, and none that touches it as furniture.
spec fn is_clear_for(marks: Plan, piece: Piece) -> Bool {
  every cell: Cell {
    if piece.area.holds(cell) {
      not marks.is_floor(cell)
    } else {
      not (piece.area.reaches(cell) and marks.is_furniture(cell))
    }
  }
}

spec fn could_stand(marks: Plan, piece: Piece) -> Bool {
  piece.has_its_shape() and is_within_walls(marks, piece.area) and is_clear_for(marks, piece)
}

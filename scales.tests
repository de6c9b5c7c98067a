fn largest_scaled(xs: [F64], each: [F64]) -> F64 {
  Scales.of(each).fold(0.0, piece => piece.largest_scaled(i => xs[piece.start + i]), max)
}

expect largest_scaled([8.0, -3.0], [4.0, 1.0]) == 3.0
expect largest_scaled([8.0, -12.0], [4.0, 4.0]) == 3.0
expect largest_scaled([F64.nan(), 1.0], [1.0, 1.0]).is_nan()

test "each entry keeps its scale, wherever the blocks end" {
  first_size = each(1, piece_size - 1, piece_size, 3 * piece_size + 1)
  expected = List.filled(first_size, 1.0) + List.filled(piece_size + 1, 300.0)
  scales = Scales.of(expected)
  expect List.filled_by(scales.size, i => scales.at(i)) == expected

  var found = List.filled(scales.size, 0.0)
  last_start = scales.edit_pieces(edit found, (number, edit part) => {
    piece = scales.pieces[number]
    piece.each_scale((i, scale) => { part[i] += scale })
    F64(piece.start)
  })

  expect found == expected and last_start == F64((scales.size - 1) / piece_size * piece_size)
}

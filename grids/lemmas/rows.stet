// Facts about a list that holds rows of `width` values.

// Whether `at` is in a block of `rows` by `lanes` values, whose first is at `first`.
pub spec fn is_in_block(at: Int, first: Int, rows: Int, lanes: Int, width: Int) -> Bool {
  if rows <= 0 { return false }
  0 <= at - (first + (rows - 1) * width) < lanes or is_in_block(at, first, rows - 1, lanes, width)
}

pub proof fn columns_of_row(row: Int, width: Int) {
  require width > 0, row >= 0, row % width == 0

  claim (row + width) % width == 0
  claim every at in row..row + width { at % width == at - row }
}

pub proof fn columns_of_block(row: Int, column: Int, rows: Int, lanes: Int, width: Int) {
  require width > 0, row >= 0, row % width == 0, rows >= 0, column >= 0, column + lanes <= width

  claim (row + rows * width) % width == 0
  claim every at: Size {
    is_in_block(at, row + column, rows, lanes, width)
      == (row <= at < row + rows * width and column <= at % width < column + lanes)
  }

  if rows > 0 { columns_of_block(row, column, rows - 1, lanes, width) }
}

pub proof fn rows_add_up(one: Int, other: Int, width: Int) {
  require width > 0, one >= 0, other >= 0, one % width == 0, other % width == 0

  claim (one + other) % width == 0
  claim if one >= other { (one - other) % width == 0 }
}

// Finds the point that's `offset` into some rows of one layer, which start at row number `first`.
pub proof fn place_in_rows(offset: Int, first: Int, rows: Int, width: Int, height: Int) {
  require width > 0, height > 0, first >= 0, 0 <= offset < rows * width
  require first % height + rows <= height

  spec row = (first * width + offset) / width
  claim (first * width + offset) % width == offset % width
  claim row / height == first / height and 0 <= row % height - first % height < rows
}

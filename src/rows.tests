test "transposing lists the rows that have each item" {
  var rows = Rows.new()
  rows.push([2, 0])
  rows.push([])
  rows.push([2])
  columns = rows.transposed(4)
  expect columns.count() == 4
  expect columns.row(0) == [0] and columns.row(2) == [0, 2]
  expect columns.row(1).is_empty() and columns.row(3).is_empty()
}

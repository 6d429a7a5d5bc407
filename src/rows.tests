test "transposing lists the rows that have each item" {
  var rows = Rows<Int>.new()
  rows.push([2, 0])
  rows.push([])
  rows.push([2])
  columns = transposed(rows, 4)
  expect columns.count() == 4
  expect columns.row(0) == [0] and columns.row(2) == [0, 2]
  expect columns.row(1).is_empty() and columns.row(3).is_empty()
}

test "a row can be built from the items of an earlier one" {
  var rows = Rows<Int>.new()
  rows.push([4])
  rows.push([5, 6])
  (start, end) = rows.bounds(1)
  for at in start..end { rows.add(10 * rows.item(at)) }
  rows.end_row()
  expect rows.count() == 3 and rows.row(2) == [50, 60]
}

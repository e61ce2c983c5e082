test "items keep their places across shelves, and can be changed there" {
  var shelves = Shelves.new<Int>()
  for item in 0..2 * shelf_size + 1 { shelves.push(item) }
  shelves.at(shelf_size) = -1

  expect shelves.size == 2 * shelf_size + 1
  for at in 0..shelves.size {
    expect shelves.at(at) == if at == shelf_size { -1 } else { at }
  }
}

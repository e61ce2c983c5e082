// A long list that grows a shelf at a time. A List would double instead, and leave its old memory
// behind on whichever core last grew it.

const shelf_size = 2048

pub type Shelves<T> { pub readonly size: Size = 0, shelves: List<List<T>> = [] }

pub fn Shelves.new<T>() -> Shelves<T> { Shelves {} }

pub fn Shelves.push(edit self, take item: T) {
  if @size % shelf_size == 0 {
    @shelves.push([])
    @shelves[@size / shelf_size].reserve(shelf_size)
  }

  @shelves[@size / shelf_size].push(item)
  @size += 1
}

pub inline fn Shelves.at(self, position: Size) -> edit T {
  @shelves[position / shelf_size][position % shelf_size]
}

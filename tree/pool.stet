// Storage for values that are referred to by index, and whose places are reused.

pub type Pool<T: Owned> { items: List<T> = [], vacant: List<Size> = [] }

pub fn Pool.new() -> Pool<T> { Pool {} }

// The number of places in use.
pub fn Pool.size(self) -> Int { @items.size - @vacant.size }

pub fn Pool.at(self, index: Int) -> edit T { @items[index] }

pub fn Pool.prefetch(self, index: Int) { @items.prefetch(index) }

// Stores an item, and returns its index.
pub fn Pool.add(edit self, take item: T) -> Size {
  if @vacant.pop() is some(index) {
    @items[index] = item
    return index
  }

  @items.push(item)
  @items.size - 1
}

// Lets a later item have this place. The old item stays there until then.
pub fn Pool.release(edit self, index: Size) { @vacant.push(index) }

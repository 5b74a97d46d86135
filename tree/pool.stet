// Storage for values that are referred to by index, and whose places are reused.

pub type Pool<T: Owned> {
  items: List<T> = [],
  vacant: List<Size> = [],
  pub readonly is_used: ProofOnly<List<Bool>> = proof_only([]),
}
  claim @is_used.size == @items.size
  claim @is_used.count(is_used => is_used) == @items.size - @vacant.size
  claim every index in @vacant { index < @items.size and not @is_used[index] }
  claim every j in 0..@vacant.size {
    every i in 0..j { @vacant[i] != @vacant[j] }
  }

// The item at an index, if that place is in use.
pub spec fn Pool.get(self, index: Int) -> T? {
  if 0 <= index < @items.size and @is_used[index] { some(@items[index]) } else { none }
}

pub fn Pool.new() -> Pool<T> { Pool {} }

// The number of places in use.
pub fn Pool.size(self) -> Size {
  claim (result == 0) == every index: Size { @get(index) is none }

  @items.size - @vacant.size
}

pub fn Pool.at(self, index: Int) -> edit T { @items[index] }

pub fn Pool.prefetch(self, index: Int) { @items.prefetch(index) }

// Stores an item, and returns its index.
pub fn Pool.add(edit self, take item: T) -> Size {
  claim (old self).get(result) is none and identical(@get(result), some(item))
  claim every other: Int {
    other == result or identical(@get(other), (old self).get(other))
  }

  claim @size() == (old self).size() + 1

  // It only makes a new place if all the others are in use.
  claim @items.size == max(old @items.size, @size())

  if @vacant.pop() is some(index) {
    @items[index] = item
    @is_used = proof_only(@is_used.with_item_at(index, true))
    return index
  }

  @items.push(item)
  @is_used = proof_only(@is_used + [true])
  @items.size - 1
}

// Lets a later item have this place. The old item stays there until then.
internal fn Pool.release(edit self, index: Size) {
  proved require @get(index) is not none

  claim @get(index) is none
  claim every other: Int {
    other == index or identical(@get(other), (old self).get(other))
  }

  claim @size() == (old self).size() - 1 and @items.size == old @items.size

  @vacant.push(index)
  @is_used = proof_only(@is_used.with_item_at(index, false))
}

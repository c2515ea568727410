// Lists that are reused as working space, and so only grow.

// A list that doubles leaves its old blocks behind, while room that's never written takes no
// memory. So once a list isn't small, it's given plenty at once.
const small_size = 1 << 11
const plenty = 1 << 19

pub inline fn make_room<T: Plain>(edit list: List<T>, size: Int, filler: T) {
  if list.size < size { grow(edit list, size, filler) }
}

fn grow<T: Plain>(edit list: List<T>, size: Int, filler: T) {
  if list.size <= small_size < size { list.reserve(plenty) }
  list.grow_to(size, filler)
}

test "a list grows to the largest size that's asked for, and keeps its items" (sizes: List<u16>) {
  var list: List<u8> = [7]
  for size in sizes { make_room(edit list, size, 0) }
  expect list[0] == 7 and list.size == max(1, Int(sizes.max() else 0))
}

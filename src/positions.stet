// Deliveries, lots, payments and accounts are known by their positions in a list.

pub fn up_to(count: Size) -> List<Size> { List.filled_by(count, at => at) }

pub fn matching<T>(items: [T], is_wanted: fn(T) -> Bool) -> List<Size> {
  up_to(items.size).filter(at => is_wanted(items[at]))
}

expect up_to(3) == [0, 1, 2] and up_to(0).is_empty()
expect matching([5, 8, 6], number => number > 5) == [1, 2]

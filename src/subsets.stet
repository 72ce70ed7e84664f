// Lists the ways to choose some of a row of things. A choice has a flag for each thing.

pub spec fn size_of(choice: [Bool]) -> Int { choice.count(is_chosen => is_chosen) }

pub fn choices(count: Size, size: Size) -> List<List<Bool>> {
  claim every choice in result { choice.size == count and size_of(choice) == size }
  claim every choice: List<Bool> {
    if choice.size == count and size_of(choice) == size { result.has(choice) }
  }

  if size == 0 { return [List.filled(count, false)] }
  if size > count { return [] }

  without_last = choices(count - 1, size).map(choice => choice + [false])
  with_last = choices(count - 1, size - 1).map(choice => choice + [true])
  without_last + with_last
}

// Returns the largest size for which the choices of up to that size are at most `max_choices`.
pub fn largest_size(count: Size, max_choices: Size) -> Size {
  var of_this_size = 1, total = 1
  for size in 0..count {
    of_this_size = of_this_size * (count - size) / (size + 1)
    total += of_this_size
    if total > max_choices { return size }
  }

  count
}

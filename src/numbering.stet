// Numbers the timeline's copies so that a file manager, which sorts by name, shows them in order.

// Returns one of the numbers up to `count`, padded to the same width as the others.
pub fn padded(number: Size, count: Size) -> Text {
  require number <= count
  claim result == spelled(number, count)

  number.zero_pad(max("{count}".size, 4))
}

pub spec fn spelled(number: Int, count: Int) -> [u8] {
  zero_padded(number, max(signed_decimal(count).size, 4))
}

pub proof fn is_short_and_all_digits(number: Size, count: Size) {
  require number <= count
  claim 4 <= spelled(number, count).size <= 19
  claim spelled(number, count).size == max(decimal(count).size, 4)
  claim every byte in spelled(number, count) { '0' <= byte <= '9' }
  claim value_of_digits(spelled(number, count), 10) == number

  number_reads_back(count, 0)
  larger_is_no_shorter(number, count)
}

// Names that begin with their numbers sort by them, whatever follows.
pub proof fn names_sort(one: [u8], other: [u8], low: Size, high: Size, count: Size) {
  require low < high <= count
  require spelled(low, count).is_prefix_of(one) and spelled(high, count).is_prefix_of(other)
  claim one.less(other)

  is_short_and_all_digits(low, count)
  is_short_and_all_digits(high, count)
  digits_sort(spelled(low, count), spelled(high, count))
  less_before(one, other, spelled(low, count).size)
}

proof fn larger_is_no_shorter(low: Int, high: Int) {
  require 0 <= low <= high
  claim decimal(low).size <= decimal(high).size

  if low >= 10 { larger_is_no_shorter(low / 10, high / 10) }
}

proof fn digits_sort(one: [u8], other: [u8]) {
  require one.size == other.size
  require every byte in one { '0' <= byte <= '9' }
  require every byte in other { '0' <= byte <= '9' }
  claim one.less(other) == (value_of_digits(one, 10) < value_of_digits(other, 10))
  claim (one == other) == (value_of_digits(one, 10) == value_of_digits(other, 10))

  if one.size > 0 {
    last = one.size - 1
    digits_sort(one[..last], other[..last])
    if one[..last] != other[..last] { less_before(one, other, last) }
  }
}

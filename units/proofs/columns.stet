// Why the vector code adds up just the products that are in a column.

part of products

// Adds up the products of two digits whose places total `total`, for the first `count` of xs.
pub spec fn diagonal(xs: [Digit], ys: [Digit], total: Int, count: Int) -> Int {
  if count <= 0 { return 0 }
  diagonal(xs, ys, total, count - 1) + digit_at(xs, count) * digit_at(ys, total - count)
}

// The products that fall due at a place, and that have neither digit in a head.
pub spec fn column_of(xs: [Digit], ys: [Digit], place: Int) -> Int {
  total = place + guard_places
  diagonal(xs, ys, total, max(place - 1, guard_places)) - diagonal(xs, ys, total, guard_places)
}

pub spec fn dot(xs: [Digit], ys: [Digit], count: Int) -> Int {
  diagonal(xs, ys, ys.size + 1, count)
}

// The same for one vector.
spec fn row_dot(row: [i16], ys: [Digit], count: Int) -> Int {
  require count <= row.size

  if count <= 0 { return 0 }
  row_dot(row, ys, count - 1) + row[count - 1] * digit_at(ys, ys.size + 1 - count)
}

const max_pair = 2 * 255 * 255

// Whether each lane holds no more than this many rows could add up to.
spec fn are_within(sums: [i32], rows: Int) -> Bool {
  every sum in sums { Int(sum).abs() <= max_pair * rows }
}

pub proof fn zeros_add_nothing(xs: [Digit], ys: [Digit], total: Int, from: Int, to: Int) {
  require 0 <= from <= to, from >= xs.size or total - to > ys.size
  decreases to
  claim diagonal(xs, ys, total, to) == diagonal(xs, ys, total, from)

  if from < to { zeros_add_nothing(xs, ys, total, from, to - 1) }
}

proof fn column_has_ends(xs: [Digit], ys: [Digit], place: Int) {
  spec total = place + guard_places
  spec first = total - min(ys.size, place - 1)
  spec last = min(xs.size, place - 1)

  claim column_of(xs, ys, place)
    == if first > last {
      0
    } else {
      diagonal(xs, ys, total, last) - diagonal(xs, ys, total, first - 1)
    }
}

pub proof fn slices_shift(xs: [Digit], ys: [Digit], from: Int, to: Int, y_from: Int) {
  spec size = to - from
  spec total = to + y_from + 1

  claim if 0 <= from <= to <= xs.size and 0 <= y_from and y_from + size <= ys.size {
    dot(xs[from..to], ys[y_from..y_from + size], size)
      == diagonal(xs, ys, total, to) - diagonal(xs, ys, total, from)
  }

  if 0 <= from <= to <= xs.size and 0 <= y_from and y_from + size <= ys.size {
    part_of_slices_shifts(xs, ys, from, y_from, size, size)
  }
}

proof fn part_of_slices_shifts(
  xs: [Digit],
  ys: [Digit],
  from: Int,
  y_from: Int,
  size: Int,
  count: Int,
) {
  spec total = from + size + y_from + 1

  require 0 <= from,
    0 <= y_from,
    from + size <= xs.size,
    y_from + size <= ys.size,
    0 <= count <= size
  decreases count

  claim dot(xs[from..from + size], ys[y_from..y_from + size], count)
    == diagonal(xs, ys, total, from + count) - diagonal(xs, ys, total, from)

  if count > 0 { part_of_slices_shifts(xs, ys, from, y_from, size, count - 1) }
}

// A row is a copy of xs from `at`, with its first `cleared` digits set to 0.
proof fn row_shifts(xs: [Digit], ys: [Digit], row: [i16], at: Int, cleared: Int, count: Int) {
  spec lanes = row.size

  require xs.size == ys.size, 0 <= at, at + lanes <= xs.size, 0 <= count <= lanes, cleared >= 0
  require every k, x in row {
    x == if k < cleared { 0 } else { xs[at + k] }
  }

  decreases count

  claim row_dot(row, ys[ys.size - at - lanes..ys.size - at], count)
    == dot(xs, ys, at + max(count, cleared)) - dot(xs, ys, at + cleared)

  if count > 0 { row_shifts(xs, ys, row, at, cleared, count - 1) }
}

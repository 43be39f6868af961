// How the products that are due grow from one place to the next, and how little is put off.

part of products

// Returns the first `places` digits as a whole number, with zeros for any past the first `read`.
pub spec fn head_of(x: Stream, read: Int, places: Int) -> Int {
  x.prefix(min(read, places)) * radix_power(places - read)
}

// The total of the products that are due once x and y have been read as far as a place.
pub spec fn due(x: Stream, y: Stream, place: Int) -> Int {
  opaque
  rows(x, y, place, place)
}

// The part of that which comes from the first `count` digits of x.
spec fn rows(x: Stream, y: Stream, place: Int, count: Int) -> Int {
  if count <= 0 { return 0 }
  rows(x, y, place, count - 1) + x.digit(count) * head_of(y, place, place + guard_places - count)
}

// What the products that are put off come to, in units that are 256^place times finer.
pub spec fn put_off(x: Stream, y: Stream, place: Int) -> Int {
  x.prefix(place) * y.prefix(place) * (1 << 40) - due(x, y, place) * radix_power(place)
}

pub spec fn none_put_off(xs: [Digit], ys: [Digit], place: Int) -> Bool {
  every i, x in xs {
    x == 0 or every j, y in ys { y == 0 or (i + 1) + (j + 1) <= place + guard_places }
  }
}

pub proof fn head_grows(x: Stream, read: Int, places: Int) {
  require read >= 1
  claim head_of(x, read, places)
    == head_of(x, read - 1, places)
      + if read <= places { x.digit(read) * radix_power(places - read) } else { 0 }
}

pub proof fn due_grows(x: Stream, y: Stream, place: Int) {
  require place >= 1
  claim due(x, y, place)
    == due(x, y, place - 1) * radix
      + y.digit(place) * head_of(x, place - 1, guard_places)
      + x.digit(place) * head_of(y, place, guard_places)
      + column_of(x.digits, y.digits, place)

  rows_grow(x, y, place, place - 1)
}

proof fn rows_grow(x: Stream, y: Stream, place: Int, count: Int) {
  spec total = place + guard_places

  require 0 <= count < place
  decreases count

  claim rows(x, y, place, count)
    == rows(x, y, place - 1, count) * radix
      + y.digit(place) * head_of(x, count, guard_places)
      + diagonal(x.digits, y.digits, total, max(count, guard_places))
      - diagonal(x.digits, y.digits, total, guard_places)

  if count > 0 {
    rows_grow(x, y, place, count - 1)
    head_grows(x, count, guard_places)
    if count <= guard_places {
      prove head_of(y, place, total - count)
        == head_of(y, place - 1, total - 1 - count) * radix
          + y.digit(place) * radix_power(guard_places - count)
    }
  }
}

// Nothing is put off this early.
pub proof fn due_at_first(x: Stream, y: Stream, place: Int) {
  require 0 <= place <= guard_places
  claim due(x, y, place) == x.prefix(place) * head_of(y, place, guard_places)

  if place > 0 {
    due_at_first(x, y, place - 1)
    due_grows(x, y, place)
  }
}

pub proof fn little_is_put_off(x: Stream, y: Stream, place: Int) {
  require 0 <= place <= max_place
  claim put_off(x, y, place).abs() <= (1 << 40) * radix_power(place)
  claim if none_put_off(x.digits, y.digits, place) { put_off(x, y, place) == 0 }

  rows_put_off_little(x, y, place, place)
}

proof fn rows_put_off_little(x: Stream, y: Stream, place: Int, count: Int) {
  spec lost =
    x.prefix(count) * y.prefix(place) * (1 << 40) - rows(x, y, place, count) * radix_power(count)

  require 0 <= count <= place
  decreases count

  claim lost.abs() <= 255 * count * radix_power(count)
  claim if none_put_off(x.digits, y.digits, place) { lost == 0 }

  if count > 0 {
    rows_put_off_little(x, y, place, count - 1)
    row_puts_off_little(x, y, place, count)
    row_lost = y.prefix(place) * (1 << 40)
      - head_of(y, place, place + guard_places - count) * radix_power(count)
    stream.product_is_within(x.digit(count), 255, row_lost, radix_power(count))
  }
}

proof fn row_puts_off_little(x: Stream, y: Stream, place: Int, count: Int) {
  spec places = place + guard_places - count
  spec lost = y.prefix(place) * (1 << 40) - head_of(y, place, places) * radix_power(count)

  require 1 <= count <= place

  claim lost.abs() <= radix_power(count)
  claim if none_put_off(x.digits, y.digits, place) and x.digit(count) != 0 { lost == 0 }

  if count > guard_places {
    stream.prefixes_nest(y, places, place)
    if none_put_off(x.digits, y.digits, place) and x.digit(count) != 0 {
      stream.zeros_pad(y, places, place)
    }
  }
}

pub proof fn due_stays(x: Stream, y: Stream, was_x: Stream, was_y: Stream, place: Int) {
  require y.continues(was_y), was_y.reaches(place)
  require every at in 1..=place { x.digit(at) == was_x.digit(at) }
  claim due(x, y, place) == due(was_x, was_y, place)

  rows_stay(x, y, was_x, was_y, place, place)
}

proof fn rows_stay(x: Stream, y: Stream, was_x: Stream, was_y: Stream, place: Int, count: Int) {
  require y.continues(was_y), was_y.reaches(place)
  require every at in 1..=count { x.digit(at) == was_x.digit(at) }
  decreases count
  claim rows(x, y, place, count) == rows(was_x, was_y, place, count)

  if count > 0 {
    rows_stay(x, y, was_x, was_y, place, count - 1)
    stream.prefix_stays(y, was_y, min(place, place + guard_places - count))
  }
}

pub proof fn due_commutes(x: Stream, y: Stream, place: Int) {
  claim due(x, y, place) == due(y, x, place)

  if place > 0 {
    due_commutes(x, y, place - 1)
    due_grows(x, y, place)
    due_grows(y, x, place)
    head_grows(x, place, guard_places)
    head_grows(y, place, guard_places)
    if place > guard_places {
      diagonal_commutes(x.digits, y.digits, place + guard_places, guard_places, place - 1)
    }
  }
}

proof fn diagonal_commutes(xs: [Digit], ys: [Digit], total: Int, from: Int, to: Int) {
  require 0 <= from <= to < total
  decreases to
  claim diagonal(xs, ys, total, to) - diagonal(xs, ys, total, from)
    == diagonal(ys, xs, total, total - from - 1) - diagonal(ys, xs, total, total - to - 1)

  if from < to { diagonal_commutes(xs, ys, total, from, to - 1) }
}

// A divider or a root learns one of its own digits after it has reached the next place.
pub proof fn due_gains_digit(later: Stream, x: Stream, y: Stream, place: Int) {
  require x.digits.size == place - 2, later.digits.size == place - 1
  require every at, digit in x.digits { later.digits[at] == digit }
  claim due(later, y, place)
    == due(x, y, place) + later.digit(place - 1) * head_of(y, place, guard_places + 1)

  rows_share_digits(later, x, y, place, place - 2)
}

proof fn rows_share_digits(later: Stream, x: Stream, y: Stream, place: Int, count: Int) {
  require every at in 1..=count { later.digit(at) == x.digit(at) }
  decreases count
  claim rows(later, y, place, count) == rows(x, y, place, count)

  if count > 0 { rows_share_digits(later, x, y, place, count - 1) }
}

pub proof fn head_gains_digit(later: Stream, x: Stream, places: Int) {
  spec size = later.digits.size

  require later.continues(x), size == x.digits.size + 1, places >= 0

  claim head_of(later, size + 1, places)
    == head_of(x, size + 1, places)
      + if size <= places { later.digit(size) * radix_power(places - size) } else { 0 }
  claim head_of(x, size + 1, places) == head_of(x, size, places)

  stream.prefix_stays(later, x, min(size - 1, places))
  head_grows(x, size + 1, places)
}

// A head of six places is as near to its number as its last digit is.
pub proof fn head_is_near(x: Stream, read: Int, top: Int, bottom: Int) {
  require x.encloses(top, bottom), x.reaches(read), read >= 2
  claim (top * (1 << 48) - head_of(x, read, 6) * bottom).abs() <= (1 << 32) * bottom

  place = min(read, 6)
  stream.every_prefix_is_near(x, place, top, bottom)
  stream.small_powers()
}

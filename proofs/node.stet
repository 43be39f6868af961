// What holds of a node, how its lead may grow, and how that ties in with a stream.

part of node

// It's the other node, but for what `start` changes.
pub spec fn Node.is_scaled_from(self, other: Node) -> Bool {
  self == Node { ..other, exponent: @exponent, shift: @shift }
}

// It's the other node, but for what `hand_over` changes.
pub spec fn Node.is_staged_from(self, other: Node) -> Bool {
  self == Node { ..other, kind: :staged, x_slot: @x_slot }
}

// An exact number's lead is all known, and is padded with zeros.
pub spec fn Node.is_valid(self) -> Bool {
  (if @is_whole() { @known == lead_size })
    and (if @kind == :rescale { @places() >= 1 })
    and (if @end != open {
      @end <= lead_size and (@kind != :constant or @seventh_digit() == 0)
    })
    and every place in Int(@end) + 1..=lead_size { @at(place) == 0 }
}

// It's the constant whole * 2^power.
pub spec fn Node.is_binary(self, whole: Int, power: Int) -> Bool {
  width = @exponent - power
  @kind == :constant
    and 0 <= width <= constant_bits
    and @prefix(lead_size) * radix + @at(lead_size + 1) == whole * (1 << (constant_bits - width))
}

// It's a constant, or an operation that hasn't started.
pub spec fn Node.is_new(self, id: Int) -> Bool {
  @is_valid()
    and @kind != :staged
    and (@kind == :constant or not @has_started())
    and @has_digits_in_range()
    and (if @kind == :constant { @at(lead_size + 1).abs() <= 255 })
    and (if @kind == :sqrt or @kind == :rescale { @x() < id })
}

// Whatever the earlier node's lead gave still stands, and so does its scale.
pub spec fn Node.continues(self, earlier: Node) -> Bool {
  @known >= earlier.known
    and (every count in 1..=lead_size {
      count > earlier.known or @prefix(count) == earlier.prefix(count)
    })
    and (if earlier.has_started() { @exponent == earlier.exponent and @shift == earlier.shift })
    and (if earlier.end == open { @end >= earlier.known } else { @end == earlier.end })
}

pub spec fn Node.has_operation_of(self, other: Node) -> Bool {
  @kind == other.kind
    and @x_slot == other.x_slot
    and @y_slot == other.y_slot
    and (@kind != :constant or @end == other.end)
}

// What a unit needs of a node, to extend its lead to `count` digits.
pub spec fn Node.can_reach(self, count: Int) -> Bool { @is_valid() and @known < count }

// What a unit has done when it has.
pub spec fn Node.has_reached(self, count: Int, earlier: Node) -> Bool {
  @is_valid() and @continues(earlier) and @has_operation_of(earlier) and @known >= count
}

// Whether the stream has all that the lead has.
pub spec fn Node.is_lead_of(self, stream: Stream) -> Bool {
  stream.has(@known)
    and (if @end != open { stream.is_finished and stream.digits.size == @end })
    and (if @end == open { stream.digits.size >= @known })
    and every place in 1..=lead_size { place > @known or @at(place) == stream.digit(place) }
}

// Whether the stream has just the digits of this exact number.
pub spec fn Node.is_all_of(self, stream: Stream) -> Bool {
  stream.is_finished
    and stream.digits.size == @size()
    and stream.digit(lead_size + 1) == @at(lead_size + 1)
}

// Whether the lead has just what a staged node's stream says that it should.
pub spec fn Node.matches(self, stream: Stream) -> Bool {
  @is_lead_of(stream)
    and @known == (if stream.is_finished { lead_size } else { min(stream.digits.size, lead_size) })
    and (@end != open) == stream.ends_by(lead_size)
}

// The digits that the node holds.
pub spec fn Node.held(self) -> Stream {
  opaque

  claim result.digits.size == @size() and result.is_finished == @is_whole()
  claim every at, digit in result.digits { digit == @at(at + 1).clamp(-255, 255) }

  Stream.of(range_list(0, @size()).map(at => Digit(@at(at + 1).clamp(-255, 255))), @is_whole())
}

pub spec fn Node.has_digits_in_range(self) -> Bool {
  every place in 1..=lead_size { place > @known or @at(place).abs() <= 255 }
}

pub proof fn lead_has_prefixes(node: Node, stream: Stream) {
  require node.is_lead_of(stream)
  claim every count in 1..=lead_size {
    count > node.known or node.prefix(count) == stream.prefix(count)
  }
}

pub proof fn lead_is_small(node: Node, count: Int) {
  require node.has_digits_in_range(), 0 <= count <= node.known
  claim node.prefix(count).abs() < stream.radix_power(count)

  if count > 0 { lead_is_small(node, count - 1) }
}

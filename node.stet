// What every number has, however few digits are asked of it.
//
// Most numbers only ever give their first few digits. So a node has room for those, which are its
// *lead*, and needs no allocation. It keeps them as *prefixes*: prefix n is the first n digits as a
// whole number, which is what an operation on so few digits multiplies or adds.

part proofs/node

import ./problem { Problem }
import ./schedule { StageId }
import ./stream {
  Digit, Exponent, Stream, bits_to_hold, digit_bits, first_capacity, max_exponent, radix, to_digit,
}

// A node's position in its network. Operands always come before the nodes that use them.
pub type Id = u32

// A lead has this many digits.
pub const lead_size = 6

// A constant of up to this many bits fits in a node: all of its lead, and one more digit.
const constant_bits = digit_bits * (lead_size + 1)
pub type Binary = Int where -(1 << (constant_bits - 1)) < it < 1 << (constant_bits - 1)

// A staged node has handed its work over to the pipeline, which keeps its lead up to date. The two
// sums have to come first, since `is_sum` and the adder's `sign` go by their positions.
pub type Kind = add | subtract | multiply | divide | sqrt | rescale | constant | staged

// Says how a unit scaled its result, so that it can carry on later. Each has its own way to read
// it.
pub type Shift = u8 where 1 <= it <= 54

// The `end` of a number that isn't known to end within its lead.
const open: u8 = lead_size + 1

// The fields are as narrow as they can be, since a simulation makes millions of nodes.
pub type Node {
  // This is chosen along with the first digit, and means nothing until then.
  pub readonly exponent: Exponent = 0,
  fifth: Wide = 0,
  fourth: Wide = 0,
  third: i32 = 0,
  second: i32 = 0,
  first: i16 = 0,
  sixth_digit: i16 = 0,
  // What these hold depends on the kind, since there's no room for a field for each. Read them by
  // `x`, `y`, `places`, `stage_id` and `seventh_digit`.
  x_slot: u32,
  y_slot: u32 = 0,
  pub readonly kind: Kind,
  // How many of the lead's digits can be read, counting the zeros after an exact number's last.
  pub readonly known: Known = 0,
  // How many digits an exact number has.
  end: u8 = open,
  pub readonly shift: Shift = 1,
}

type Known = u8 where it <= 6
type Wide = Int where -(1 << 40) < it < 1 << 40

// Returns an operation on x and y. A root has no use for y.
pub inline fn Node.new(kind: Kind, x: Id, y: Id) -> Node { Node { kind, x_slot: x, y_slot: y } }

pub inline fn Node.of_rescaling(x: Id, places: u32) -> Node {
  Node { kind: :rescale, x_slot: x, y_slot: places }
}

// Zero has no digits and the lowest exponent, so that it never sets the scale of a sum or of a
// comparison.
pub fn Node.zero() -> Node {
  Node { kind: :constant, x_slot: radix, exponent: -max_exponent, known: lead_size, end: 0 }
}

// Returns whole * 2^power, with a mantissa whose size is from 3/8 to 3/4.
pub inline fn Node.of_binary(whole: Binary, power: Int) -> Node {
  require whole != 0
  claim result.is_new(0) and result.is_binary(whole, power)

  width = bits_to_hold(u64(whole.abs()))
  seventh = whole << (constant_bits - width)
  if seventh.abs() > 3 << (constant_bits - 2) { panic("the width leaves a mantissa within 3/4") }

  size = lead_size + 1 - seventh.trailing_zeros() / digit_bits
  fifth = rounded(seventh, 2 * digit_bits)
  sixth = rounded(seventh, digit_bits)
  Node {
    exponent: width + power,
    first: i16(rounded(seventh, 6 * digit_bits)),
    second: i32(rounded(seventh, 5 * digit_bits)),
    third: i32(rounded(seventh, 4 * digit_bits)),
    fourth: rounded(seventh, 3 * digit_bits),
    fifth,
    sixth_digit: i16(sixth - fifth * radix),
    x_slot: u32(seventh - sixth * radix + radix),
    kind: :constant,
    known: lead_size,
    end: u8(size),
  }
}

// Returns the node for an exact number whose digits are in a stream, which still has to be staged.
pub fn Node.of_stream(stream: Stream, exponent: Exponent) -> Node {
  claim result.is_valid() and result.matches(stream) and result.kind == :staged

  var node = Node { kind: :staged, x_slot: 0, exponent }
  node.follow(stream)
  node
}

// Returns value / 2^shift, rounded to the nearest whole number, and up from a half.
pub inline fn rounded(value: Int, shift: Int) -> Int { (value + (1 << (shift - 1))) >> shift }

// These are the operands of an operation that hasn't been staged.
pub inline fn Node.x(self) -> Id { @x_slot }

pub inline fn Node.y(self) -> Id { @y_slot }

// Returns how many digits of its operand a rescaling has to read to start.
pub inline fn Node.places(self) -> Int { Int(@y_slot) }

// Returns where a staged node is in the pipeline.
pub inline fn Node.stage_id(self) -> StageId { @x_slot }

// Only a constant has one. A slot has no sign, so it holds the digit plus the radix.
inline fn Node.seventh_digit(self) -> Int { Int(@x_slot) - radix }

// Returns the first `count` digits as a whole number, which is 0 for a count below 1.
pub inline fn Node.prefix(self, count: Int) -> Int {
  require count <= lead_size

  match count {
    1 => Int(@first)
    2 => Int(@second)
    3 => Int(@third)
    4 => Int(@fourth)
    5 => Int(@fifth)
    6 => @fifth * radix + @sixth_digit
    else => 0
  }
}

// Returns a digit that the node holds, or one of the zeros on either side of them.
pub inline fn Node.at(self, place: Int) -> Int {
  proved require place >= 0
  claim never panics

  if place <= lead_size {
    @prefix(place) - @prefix(place - 1) * radix
  } else if place == lead_size + 1 and @kind == :constant {
    @seventh_digit()
  } else {
    0
  }
}

// Returns how many digits the node holds.
pub inline fn Node.size(self) -> Int {
  if @end != open { Int(@end) } else if @kind == :constant { lead_size + 1 } else { Int(@known) }
}

pub inline fn Node.is_sum(self) -> Bool { Int(@kind) <= Int(Kind.subtract) }

pub inline fn Node.has_started(self) -> Bool { @known > 0 }

// Whether the lead shows that every digit after this place is 0.
pub inline fn Node.ends_by(self, place: Int) -> Bool { Int(@end) <= min(place, lead_size) }

// Whether it's the constant 0. A result that cancels to 0 has digits, so it doesn't count.
pub inline fn Node.is_constant_zero(self) -> Bool { @end == 0 }

// Whether the node holds every digit of an exact number.
pub fn Node.is_whole(self) -> Bool { @end != open or @kind == :constant }

// Sets the scale that goes with the first digit.
pub inline fn Node.start(edit self, exponent: Int, shift: Int) fails Problem {
  claim if -max_exponent <= exponent <= max_exponent { succeeds } else { fails :out_of_range }

  // The first test is only a cheaper way to pass the second, since its limits fit in an
  // instruction.
  if not (-(1 << 30) <= exponent < 1 << 30) {
    if not (-max_exponent <= exponent <= max_exponent) { fail :out_of_range }
  }

  @exponent = exponent
  @shift = Shift(shift)
}

// Stores the prefixes after the first `known`, up to `count`. It's written out so that where
// count is a constant, each prefix gets straight-line code.
pub inline fn Node.extend(edit self, known: Int, count: Int, prefix: fn(Int) -> Int) {
  require count <= lead_size

  if known < 1 { @first = i16(prefix(1)) }
  if count >= 2 and known < 2 { @second = i32(prefix(2)) }
  if count >= 3 and known < 3 { @third = i32(prefix(3)) }
  if count >= 4 and known < 4 { @fourth = prefix(4) }
  if count >= 5 and known < 5 { @fifth = prefix(5) }
  if count >= 6 and known < 6 { @sixth_digit = i16(prefix(6) - @fifth * radix) }
  @known = Known(count)
}

// Ends the number at the first prefix after `given` that's its exact value, if there is one.
pub inline fn Node.end_if_exact(edit self, given: Int, is_exact: fn(Int, Int) -> Bool) {
  for count in given + 1..=Int(@known) {
    if is_exact(count, @prefix(count)) { return @finish(count) }
  }
}

fn Node.finish(edit self, size: Int) {
  whole = @prefix(size)
  @extend(size, lead_size, count => whole << (digit_bits * (count - size)))
  @end = u8(size)
}

// Hands its work over to a stage, which keeps track of the operands from now on.
pub fn Node.hand_over(edit self, stage_id: StageId) { (@kind, @x_slot) = (:staged, stage_id) }

// Takes whatever a staged node's stream has added to its lead.
pub inline fn Node.follow(edit self, stream: Stream) {
  proved require @is_valid() and @is_lead_of(stream) and @kind == :staged
  claim @is_valid() and @matches(stream) and @continues(old self) and @has_operation_of(old self)
  claim @exponent == old @exponent and @shift == old @shift

  count = min(stream.digits.size, lead_size)
  var whole = @prefix(@known)
  @extend(@known, count, place => {
    whole = whole * radix + stream.digits[place - 1]
    whole
  })

  if stream.ends_by(lead_size) { @finish(count) }
}

// Returns the digits that the node holds.
pub inline fn Node.stream(self) -> Stream {
  proved require @is_valid()
  claim result.digits.size == @size() and result.is_finished == @is_whole()
  claim every at, digit in result.digits { digit == @at(at + 1) }

  size = @size()
  var digits = List.filled(first_capacity, Digit(0))
  if size >= 1 { digits[0] = to_digit(@at(1)) }
  if size >= 2 { digits[1] = to_digit(@at(2)) }
  if size >= 3 { digits[2] = to_digit(@at(3)) }
  if size >= 4 { digits[3] = to_digit(@at(4)) }
  if size >= 5 { digits[4] = to_digit(@at(5)) }
  if size >= 6 { digits[5] = to_digit(@at(6)) }
  if size >= 7 { digits[6] = to_digit(@at(7)) }
  digits.truncate(size)
  Stream.of(digits, @is_whole())
}

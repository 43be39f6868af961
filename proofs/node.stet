// Ties the prefixes in a node's lead to those of a stream.

part of node

pub spec fn Node.has_digits_in_range(self) -> Bool {
  every place in 1..=lead_size { place > @known or @at(place).abs() <= 255 }
}

pub proof fn lead_has_prefixes(node: Node, stream: Stream) {
  require node.is_lead_of(stream)
  claim every count in 1..=lead_size {
    count > node.known or node.prefix(count) == stream.prefix(count)
  }
}

pub proof fn lead_is_small(node: Node, count: Int) {
  require node.has_digits_in_range(), 0 <= count <= node.known
  claim node.prefix(count).abs() < stream.radix_power(count)

  if count > 0 { lead_is_small(node, count - 1) }
}

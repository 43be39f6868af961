// What follows from a network's being valid, and from one continuing another.

part of network

pub proof fn stays(network: Network) {
  about network.continues(network)
  claim network.continues(network)
}

pub proof fn chains(first: Network, second: Network, third: Network) {
  require second.continues(first), third.continues(second)

  about second.continues(first), third.continues(second)
  claim third.continues(first)
}

proof fn pulling_continues(network: Network, earlier: Network) {
  require network.puller.pipeline.continues(network.nodes, earlier.puller.pipeline, earlier.nodes)

  about network.continues(earlier)
  claim network.continues(earlier)

  (now, then) = (network.puller.pipeline, earlier.puller.pipeline)
  prove every id in 0..earlier.count() { network.number_continues(earlier, id) } by {
    pipeline.number_continues(now, network.nodes, then, earlier.nodes, id)
    pipeline.formula_stays(now, network.nodes, then, earlier.nodes, id)
  }
}

pub proof fn keeps(network: Network, earlier: Network, id: Int) {
  require network.continues(earlier)
  claim if 0 <= id < earlier.count() { network.number_continues(earlier, id) }
}

pub proof fn value_stays(network: Network, earlier: Network, id: Int, precision: Precision) {
  require network.continues(earlier)

  about network.continues(earlier), network.value(id, precision)
  claim if 0 <= id < earlier.count() {
    network.value(id, precision) == earlier.value(id, precision)
  }

  if 0 <= id < earlier.count() {
    slow.value_stays(network.formulas(), earlier.formulas(), id, precision)
  }
}

// A number's lead is the start of its record.
pub proof fn has_lead(network: Network, id: Int) {
  claim if 0 <= id < network.count() {
    network.nodes[id].matches(network.record(id))
      and network.nodes[id].has_started() == network.has_given(id, 1)
  }
}

// Rule 2: every prefix that a number has is within its error of the slow calculation.
pub proof fn is_accurate(network: Network, id: Int, count: Int, precision: Precision) {
  require network.has_given(id, 1), network.has_given(id, count)
  claim network.record(id)
    .is_near(count, network.value(id, precision), precision.power(network.exponent(id)))

  pipeline.number_is_accurate(network.puller.pipeline, network.nodes, id, precision)
  stream.every_prefix_is_near(
    network.record(id),
    count,
    network.value(id, precision),
    precision.power(network.exponent(id)),
  )
}

// That holds of a copy of a number's first digits too, in units of their last place.
pub proof fn prefix_is_within_error(
  network: Network,
  id: Int,
  digits: [Digit],
  precision: Precision,
) {
  spec count = digits.size
  spec unit = precision.power(network.exponent(id) - 8 * count)
  spec whole = Stream.of(digits, is_finished: true).prefix(count)

  require 1 <= count <= stream.max_count, network.has_given(id, count)
  require every at, digit in digits { network.record(id).digit(at + 1) == digit }

  claim (network.value(id, precision) - whole * unit).abs() <= unit

  is_accurate(network, id, count, precision)
  stream.same_digits(Stream.of(digits, is_finished: true), network.record(id), count)
  accuracy.place_is_whole(network.exponent(id), count, precision)
  stream.quotient_is_within(
    network.value(id, precision) - network.record(id).prefix(count) * unit,
    unit,
    stream.radix_power(count),
  )
}

// A number's value is that of its formula.
pub proof fn value_unfolds(network: Network, id: Int, precision: Precision) {
  about network.value(id, precision)
  claim if 0 <= id < network.count() {
    match network.formulas()[id] {
      :constant(whole, power) => network.value(id, precision) == whole * precision.power(power)
      :add(x, y) => if 0 <= x < id and 0 <= y < id {
        network.value(id, precision) == network.value(x, precision) + network.value(y, precision)
      }
      :subtract(x, y) => if 0 <= x < id and 0 <= y < id {
        network.value(id, precision) == network.value(x, precision) - network.value(y, precision)
      }
      :multiply(x, y) => if 0 <= x < id and 0 <= y < id {
        network.value(id, precision)
          == precision.product(network.value(x, precision), network.value(y, precision))
      }
      :divide(x, y) => if 0 <= x < id and 0 <= y < id {
        network.value(id, precision)
          == precision.quotient(network.value(x, precision), network.value(y, precision))
      }
      :sqrt(x) => if 0 <= x < id {
        network.value(id, precision) == precision.root(network.value(x, precision))
      }
      :same(x) => if 0 <= x < id { network.value(id, precision) == network.value(x, precision) }
    }
  }
}

// An exact number that has no digit but 0 is 0.
pub proof fn zeros_are_zero(network: Network, id: Int, precision: Precision) {
  spec is_zero = 0 <= id < network.count()
    and network.record(id).is_finished
    and every place in 1..=network.record(id).digits.size { network.record(id).digit(place) == 0 }

  claim if is_zero { network.value(id, precision) == 0 }

  if is_zero {
    size = network.record(id).digits.size
    is_accurate(network, id, size, precision)
    stream.zeros_pad(network.record(id), 0, size)
  }
}

// An exact number is whole * 2^power if its first `count` digits are `whole` shifted left.
proof fn constant_has_value(
  network: Network,
  id: Int,
  count: Int,
  whole: Int,
  shift: Int,
  precision: Precision,
) {
  spec power = network.exponent(id) - 8 * count + shift

  require 0 <= id < network.count(),
    network.record(id).ends_by(count),
    shift >= 0,
    0 <= count <= 1 << 56
  require network.record(id).prefix(count) == whole * (1 << shift)

  claim network.value(id, precision) == whole * precision.power(power)

  is_accurate(network, id, count, precision)
  accuracy.place_is_whole(network.exponent(id), count, precision)
  accuracy.power_shifts(power - shift, shift, precision)
  stream.quotient_is_within(
    network.value(id, precision) - whole * precision.power(power),
    0,
    stream.radix_power(count),
  )
}

proof fn binary_has_value(network: Network, id: Int, whole: Int, power: Int, precision: Precision) {
  require 0 <= id < network.count(), network.nodes[id].is_binary(whole, power)
  claim network.value(id, precision) == whole * precision.power(power)

  node.lead_has_prefixes(network.nodes[id], network.record(id))
  constant_has_value(network, id, 7, whole, 56 - (network.exponent(id) - power), precision)
}

pub proof fn zero_is_zero(network: Network, precision: Precision) {
  about network.value(zero, precision)
  claim network.value(zero, precision) == 0

  has_lead(network, zero)
}

pub proof fn order_stays(network: Network, earlier: Network, x: Int, y: Int) {
  require network.continues(earlier), earlier.is_less(x, y)

  about network.continues(earlier), earlier.is_less(x, y)
  claim network.is_less(x, y)
}

proof fn cost_is_kept(network: Network, earlier: Network, id: Int, count: Int) {
  spec now = network.puller.pipeline
  spec then = earlier.puller.pipeline

  require network.count() == earlier.count(),
    now.has_met_cheaply(id, count, network.nodes, then, earlier.nodes)

  claim network.keeps_to_delays(id, count, earlier)

  prove every budget: Budget {
    if earlier.is_covered(budget) { then.is_covered(budget, earlier.nodes) }
  }
}

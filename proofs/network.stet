// What follows from a network's being valid, and from one continuing another.

part of network

pub proof fn stays(network: Network) {
  about network.continues(network)
  claim network.continues(network)
}

pub proof fn chains(first: Network, second: Network, third: Network) {
  require second.continues(first), third.continues(second)

  about second.continues(first), third.continues(second)
  claim third.continues(first)
}

proof fn pulling_continues(network: Network, earlier: Network) {
  require network.puller.pipeline.continues(network.nodes, earlier.puller.pipeline, earlier.nodes)

  about network.continues(earlier)
  claim network.continues(earlier)

  (now, then) = (network.puller.pipeline, earlier.puller.pipeline)
  prove every id in 0..earlier.count() { network.number_continues(earlier, id) } by {
    pipeline.number_continues(now, network.nodes, then, earlier.nodes, id)
    pipeline.formula_stays(now, network.nodes, then, earlier.nodes, id)
    pipeline.record_has_lead(then, earlier.nodes, id)
  }
}

pub proof fn keeps(network: Network, earlier: Network, id: Int) {
  require network.continues(earlier)
  claim if 0 <= id < earlier.count() { network.number_continues(earlier, id) }
}

pub proof fn value_stays(network: Network, earlier: Network, id: Int, precision: Precision) {
  require network.continues(earlier)

  about network.continues(earlier), network.value(id, precision)
  claim if 0 <= id < earlier.count() {
    network.value(id, precision) == earlier.value(id, precision)
  }

  if 0 <= id < earlier.count() {
    slow.value_stays(network.formulas(), earlier.formulas(), id, precision)
  }
}

// A number's lead is the start of its record.
pub proof fn has_lead(network: Network, id: Int) {
  claim if 0 <= id < network.count() {
    network.nodes[id].matches(network.record(id))
      and network.nodes[id].has_started() == network.has_given(id, 1)
  }

  if 0 <= id < network.count() {
    pipeline.record_has_lead(network.puller.pipeline, network.nodes, id)
  }
}

// Rule 2: every prefix that a number has is within its error of the slow calculation.
pub proof fn is_accurate(network: Network, id: Int, count: Int, precision: Precision) {
  require network.has_given(id, 1), network.has_given(id, count)
  claim network.record(id)
    .is_near(count, network.value(id, precision), precision.power(network.exponent(id)))

  has_lead(network, id)
  pipeline.number_is_accurate(network.puller.pipeline, network.nodes, id, precision)
  stream.every_prefix_is_near(
    network.record(id),
    count,
    network.value(id, precision),
    precision.power(network.exponent(id)),
  )
}

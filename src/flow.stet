// Weight that has been moved along a network's arcs.
//
// No arc leads out of a closed set, so moving weight can only make one heavier. None can then have
// weighed more than the positive balances add up to.

import ./network { Network, has }

pub type Flow {
  pub readonly amounts: List<Size>,  // What each arc has carried from its tail to its head.
  pub readonly balances: List<Int>,  // The weight that each node now has.
  pub readonly network: ProofOnly<Network>,
}
  claim @amounts.size == @network.arcs.size, @balances.size == @network.weights.size
  claim imbalance(@balances) <= @balances.size
  claim every set: List<Bool> {
    balance_of(set, @balances) == @network.weigh(set) + gain_of(set, @network, @amounts)
  }

pub spec fn imbalance(balances: [Int]) -> Int {
  claim result >= 0, every balance in balances { -result <= balance <= result }

  balances.sum(balance => max(balance, -balance))
}

spec fn balance_of(set: [Bool], balances: [Int]) -> Int {
  range_list(0, balances.size).sum(node => held(set, balances, node))
}

spec fn held(set: [Bool], balances: [Int], node: Int) -> Int {
  if has(set, node) and node < balances.size { balances[node] } else { 0 }
}

// What the arcs have carried into the set, less what they've carried out.
spec fn gain_of(set: [Bool], network: Network, amounts: [Size]) -> Int {
  range_list(0, amounts.size).sum(at => carried_in(set, network, amounts, at))
}

spec fn carried_in(set: [Bool], network: Network, amounts: [Size], at: Int) -> Int {
  if not 0 <= at < min(amounts.size, network.arcs.size) { return 0 }
  arc = network.arcs[at]
  if has(set, arc.head) == has(set, arc.tail) { return 0 }
  if has(set, arc.head) { amounts[at] } else { -amounts[at] }
}

pub fn Flow.new(network: Network) -> Flow {
  claim result.network == network

  Flow {
    amounts: List.filled(network.arcs.size, Size(0)),
    balances: network.weights.map(weight => Int(weight)),
    network: proof_only(network),
  }
}

// Moves weight along an arc, or takes some back if `amount` is negative.
internal fn Flow.carry(edit self, network: Network, at: Size, amount: Int) {
  proved require network == @network, at < @amounts.size, @amounts[at] + amount >= 0

  // One end has that much to give, or the other lacks it.
  spec tail = network.arcs[at].tail
  spec head = network.arcs[at].head
  proved require covers(@balances[tail], amount) or covers(-@balances[head], amount)

  claim @network == network
  claim @amounts.size == old @amounts.size
  claim every other, carried in @amounts {
    carried == (old @amounts)[other] + if other == at { amount } else { 0 }
  }

  claim @balances
    == (old @balances)
      .with_item_at(tail, (old @balances)[tail] - amount)
      .with_item_at(head, (old @balances)[head] + amount)

  arc = network.arcs[at]
  @amounts[at] = Size.of(@amounts[at] + amount) else panic("an arc carries at most all the weight")
  @balances[arc.tail] -= amount
  spec between = @balances
  @balances[arc.head] += amount

  prove every set: List<Bool> {
    balance_of(set, @balances) == network.weigh(set) + gain_of(set, network, @amounts)
  } by {
    one_balance_changes(set, old @balances, between, arc.tail)
    one_balance_changes(set, between, @balances, arc.head)
    one_amount_changes(set, network, old @amounts, @amounts, at)
  }
}

spec fn covers(balance: Int, amount: Int) -> Bool {
  0 <= amount <= balance or balance <= amount <= 0
}

proof fn one_balance_changes(set: [Bool], before: [Int], after: [Int], node: Int) {
  require 0 <= node < min(before.size, after.size), after == before.with_item_at(node, after[node])
  claim balance_of(set, after) - held(set, after, node)
    == balance_of(set, before) - held(set, before, node)

  nodes = range_list(0, before.size)
  sum_differs_at(nodes, node, each => held(set, after, each), each => held(set, before, each))
}

proof fn one_amount_changes(set: [Bool], network: Network, before: [Size], after: [Size], at: Int) {
  require 0 <= at < min(before.size, after.size), after == before.with_item_at(at, after[at])
  claim gain_of(set, network, after) - carried_in(set, network, after, at)
    == gain_of(set, network, before) - carried_in(set, network, before, at)

  sum_differs_at(
    range_list(0, before.size),
    at,
    each => carried_in(set, network, after, each),
    each => carried_in(set, network, before, each),
  )
}

// Whether the set has every positive balance and no negative one, and nothing has crossed its edge.
pub spec fn Flow.is_split_by(self, set: [Bool]) -> Bool {
  (every node, balance in @balances {
    if has(set, node) { balance >= 0 } else { balance <= 0 }
  })
    and every at, arc in @network.arcs {
      @amounts[at] == 0 or has(set, arc.tail) == has(set, arc.head)
    }
}

pub proof fn Flow.split_is_heaviest(self, split: List<Bool>, set: List<Bool>) {
  require @is_split_by(split), @network.is_closed(set)
  claim @network.weigh(set) <= @network.weigh(split)

  // A closed set can only have gained weight, and the split has gained none.
  prove gain_of(set, @network, @amounts) >= 0, gain_of(split, @network, @amounts) == 0
  prove balance_of(set, @balances) <= balance_of(split, @balances)
}

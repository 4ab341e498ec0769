// One route's withdrawn notices, and the latest version of each, which readers see in its place.
part proofs/withdrawals

import ./texts { TextId }

// A notice can be withdrawn before any feed has carried it.
pub type Withdrawals { by_id: Map<TextId, Withdrawal> = Map() }
  claim is_in_order(@by_id)

// `number` counts the withdrawals in the order that they happened.
data Withdrawal { number: Size, successor: TextId }

// A successor that's withdrawn was withdrawn later, so following successors comes to an end.
spec fn is_in_order(by_id: Map<TextId, Withdrawal>) -> Bool {
  every _, withdrawal in by_id {
    withdrawal.number < by_id.size
      and if by_id.get(withdrawal.successor) is some(next) { next.number > withdrawal.number }
  }
}

pub fn Withdrawals.new() -> Withdrawals { Withdrawals {} }

pub fn Withdrawals.has(self, id: TextId) -> Bool { @by_id.has(id) }

pub fn Withdrawals.latest(self, id: TextId) -> TextId {
  claim terminates
  claim never panics
  claim result == chain_end(@by_id, id)
  claim not @has(result)
  claim if not @has(id) { result == id }

  var version = id
  while @by_id.get(version) is some(withdrawal) {
    decreases height(@by_id, version)

    version = withdrawal.successor
  }

  version
}

// The successor takes the target's place, and that of the target's earlier versions.
pub fn Withdrawals.add(edit self, target: TextId, successor: TextId) {
  proved require target != successor and not @has(target) and not @has(successor)
  claim every id: TextId { @has(id) == (id == target or (old self).has(id)) }
  claim every id: TextId {
    if (old self).latest(id) == target {
      @latest(id) == successor
    } else {
      @latest(id) == (old self).latest(id)
    }
  }

  @by_id[target] = Withdrawal { number: @by_id.size, successor }
  prove every id: TextId {
    chain_end(@by_id, id)
      == if chain_end(old @by_id, id) == target { successor } else { chain_end(old @by_id, id) }
  } by {
    adding_moves_the_end(old @by_id, @by_id, target, successor, id)
  }
}

// Also points each version on the way straight at the latest. Otherwise a feed could have a long
// chain walked again for each of its entries, while the readers wait.
pub fn Withdrawals.find_latest(edit self, id: TextId) -> TextId {
  claim result == (old self).latest(id)
  claim every other: TextId {
    @has(other) == (old self).has(other) and @latest(other) == (old self).latest(other)
  }

  latest = @latest(id)
  var version = id
  while edit @by_id.get(version) is some(withdrawal) {
    invariant chain_end(old @by_id, version) == latest
    invariant is_shortened(old @by_id, @by_id)

    version = replace(edit withdrawal.successor, latest)
  }

  prove every other: TextId { chain_end(@by_id, other) == chain_end(old @by_id, other) } by {
    shortening_keeps_the_end(old @by_id, @by_id, other)
  }

  latest
}

// One route's withdrawn notices, and the latest version of each, which readers see in its place.
part proofs/withdrawals

import ./texts { TextId }

// A notice can be withdrawn before any feed has carried it.
pub type Withdrawals { by_use: Map<Use, Withdrawal> = Map(), renewals: Map<TextId, Size> = Map() }
  claim is_in_order(@by_use)
  claim every use, withdrawal in @by_use {
    use.renewals <= current_use(@renewals, use.id).renewals
      and (@by_use.has(withdrawal.successor)
        or withdrawal.successor == current_use(@renewals, withdrawal.successor.id))
  }

// A withdrawn text can be renewed. Its earlier uses stay withdrawn, so chains still pass through
// them.
data Use { id: TextId, renewals: Size }

// `number` counts the withdrawals in the order that they happened.
data Withdrawal { number: Size, successor: Use }

// A successor that's withdrawn was withdrawn later, so following successors comes to an end.
spec fn is_in_order(by_use: Map<Use, Withdrawal>) -> Bool {
  every _, withdrawal in by_use {
    withdrawal.number < by_use.size
      and if by_use.get(withdrawal.successor) is some(next) { next.number > withdrawal.number }
  }
}

pub fn Withdrawals.new() -> Withdrawals { Withdrawals {} }

fn current_use(renewals: Map<TextId, Size>, id: TextId) -> Use {
  Use { id, renewals: renewals.get(id) else 0 }
}

pub fn Withdrawals.has(self, id: TextId) -> Bool { @by_use.has(current_use(@renewals, id)) }

pub fn Withdrawals.latest(self, id: TextId) -> TextId {
  claim terminates
  claim never panics
  claim current_use(@renewals, result) == chain_end(@by_use, current_use(@renewals, id))
  claim not @has(result)
  claim if not @has(id) { result == id }

  var version = current_use(@renewals, id)
  while @by_use.get(version) is some(withdrawal) {
    invariant chain_end(@by_use, version) == chain_end(@by_use, current_use(@renewals, id))
    invariant @by_use.has(version) or version == current_use(@renewals, version.id)
    decreases height(@by_use, version)

    version = withdrawal.successor
  }

  version.id
}

// The successor takes the target's place, and that of the target's earlier versions.
pub fn Withdrawals.add(edit self, target: TextId, successor: TextId) {
  proved require target != successor and not @has(target) and not @has(successor)
  claim every id: TextId { @has(id) == (id == target or (old self).has(id)) }
  claim every id: TextId {
    if (old self).latest(id) == target {
      @latest(id) == successor
    } else {
      @latest(id) == (old self).latest(id)
    }
  }

  from = current_use(@renewals, target)
  to = current_use(@renewals, successor)
  @by_use[from] = Withdrawal { number: @by_use.size, successor: to }
  prove every use: Use {
    chain_end(@by_use, use)
      == if chain_end(old @by_use, use) == from { to } else { chain_end(old @by_use, use) }
  } by {
    adding_moves_the_end(old @by_use, @by_use, from, to, use)
  }
}

// The text is no longer withdrawn. The notices that it had replaced keep their latest versions.
pub fn Withdrawals.renew(edit self, text: TextId) {
  proved require @has(text)
  claim every id: TextId { @has(id) == (id != text and (old self).has(id)) }
  claim every id: TextId {
    @latest(id) == if id == text { id } else { (old self).latest(id) }
  }

  @renewals.get_or_insert(text, 0) += 1
}

// Also points each version on the way straight at the latest. Otherwise a feed could have a long
// chain walked again for each of its entries, while the readers wait.
pub fn Withdrawals.find_latest(edit self, id: TextId) -> TextId {
  claim result == (old self).latest(id)
  claim every other: TextId {
    @has(other) == (old self).has(other) and @latest(other) == (old self).latest(other)
  }

  latest = current_use(@renewals, @latest(id))
  var version = current_use(@renewals, id)
  while edit @by_use.get(version) is some(withdrawal) {
    invariant chain_end(old @by_use, version) == latest
    invariant is_shortened(old @by_use, @by_use)

    version = replace(edit withdrawal.successor, latest)
  }

  prove every use: Use { chain_end(@by_use, use) == chain_end(old @by_use, use) } by {
    shortening_keeps_the_end(old @by_use, @by_use, use)
  }

  latest.id
}

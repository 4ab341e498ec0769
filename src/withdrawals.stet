// One route's withdrawn notices, and the latest version of each, which readers see in its place.
part proofs/withdrawals

// The keys are the notices' texts. A notice can be withdrawn before any feed has carried it.
pub type Withdrawals { by_text: Map<Text, Withdrawal> = Map() }
  claim is_in_order(@by_text)

// `number` counts the withdrawals in the order that they happened.
data Withdrawal { number: Size, successor: Text }

// A successor that's withdrawn was withdrawn later, so following successors comes to an end.
spec fn is_in_order(by_text: Map<Text, Withdrawal>) -> Bool {
  every _, withdrawal in by_text {
    withdrawal.number < by_text.size
      and if by_text.get(withdrawal.successor) is some(next) { next.number > withdrawal.number }
  }
}

pub fn Withdrawals.new() -> Withdrawals { Withdrawals {} }

pub fn Withdrawals.has(self, text: Str) -> Bool { @by_text.has(text) }

pub fn Withdrawals.latest(self, text: Str) -> Text {
  claim terminates
  claim never panics
  claim result == chain_end(@by_text, text)
  claim not @has(result)
  claim if not @has(text) { result == text }

  var version = text
  while @by_text.get(version) is some(withdrawal) {
    decreases height(@by_text, version)

    version = withdrawal.successor
  }

  version
}

// The successor takes the target's place, and that of the target's earlier versions.
pub fn Withdrawals.add(edit self, target: Str, successor: Str) {
  proved require target != successor and not @has(target) and not @has(successor)
  claim every text: Text { @has(text) == (text == target or (old self).has(text)) }
  claim every text: Text {
    if (old self).latest(text) == target {
      @latest(text) == successor
    } else {
      @latest(text) == (old self).latest(text)
    }
  }

  @by_text[target] = Withdrawal { number: @by_text.size, successor }
  prove every text: Text {
    chain_end(@by_text, text)
      == if chain_end(old @by_text, text) == target {
        successor
      } else {
        chain_end(old @by_text, text)
      }
  } by {
    adding_moves_the_end(old @by_text, @by_text, target, successor, text)
  }
}

// Also points each version on the way straight at the latest. Otherwise a feed could have a long
// chain walked again for each of its entries, while the readers wait.
pub fn Withdrawals.find_latest(edit self, text: Str) -> Text {
  claim result == (old self).latest(text)
  claim every other: Text {
    @has(other) == (old self).has(other) and @latest(other) == (old self).latest(other)
  }

  latest = @latest(text)
  var version: Text = text
  while edit @by_text.get(version) is some(withdrawal) {
    invariant chain_end(old @by_text, version) == latest
    invariant is_shortened(old @by_text, @by_text)

    version = replace(edit withdrawal.successor, latest)
  }

  prove every other: Text { chain_end(@by_text, other) == chain_end(old @by_text, other) } by {
    shortening_keeps_the_end(old @by_text, @by_text, other)
  }

  latest
}

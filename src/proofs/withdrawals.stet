part of withdrawals

// The most successors that could still follow this text.
spec fn height(by_text: Map<Text, Withdrawal>, text: Str) -> Int {
  if by_text.get(text) is some(withdrawal) { max(by_text.size - withdrawal.number, 0) } else { 0 }
}

spec fn chain_end(by_text: Map<Text, Withdrawal>, text: Str) -> Str {
  decreases height(by_text, text)
  claim if is_in_order(by_text) { not by_text.has(result) }

  withdrawal = by_text.get(text) else return text
  if height(by_text, withdrawal.successor) >= height(by_text, text) { return text }
  chain_end(by_text, withdrawal.successor)
}

proof fn adding_moves_the_end(
  before: Map<Text, Withdrawal>,
  after: Map<Text, Withdrawal>,
  target: Str,
  successor: Str,
  text: Str,
) {
  require is_in_order(before), is_in_order(after)
  require not before.has(target),
    not after.has(successor),
    after.get(target)?.successor == successor
  require every other: Text { other == target or after.get(other) == before.get(other) }
  decreases height(before, text)
  claim chain_end(after, text)
    == if chain_end(before, text) == target { successor } else { chain_end(before, text) }

  if before.get(text) is some(withdrawal) {
    adding_moves_the_end(before, after, target, successor, withdrawal.successor)
  }
}

// Some successors have been moved on to the ends of their chains, and nothing else has changed.
spec fn is_shortened(before: Map<Text, Withdrawal>, after: Map<Text, Withdrawal>) -> Bool {
  after.size == before.size and every text: Text {
    if before.get(text) is some(was) {
      after.get(text) is some(now)
        and now.number == was.number
        and (now.successor == was.successor or now.successor == chain_end(before, text))
    } else {
      not after.has(text)
    }
  }
}

proof fn shortening_keeps_the_end(
  before: Map<Text, Withdrawal>,
  after: Map<Text, Withdrawal>,
  text: Str,
) {
  require is_in_order(before), is_shortened(before, after)
  decreases height(before, text)
  claim chain_end(after, text) == chain_end(before, text)

  if before.get(text) is some(withdrawal) {
    shortening_keeps_the_end(before, after, withdrawal.successor)
  }
}

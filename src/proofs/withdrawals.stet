part of withdrawals

// The most successors that could still follow this notice.
spec fn height(by_use: Map<Use, Withdrawal>, use: Use) -> Int {
  if by_use.get(use) is some(withdrawal) { max(by_use.size - withdrawal.number, 0) } else { 0 }
}

spec fn chain_end(by_use: Map<Use, Withdrawal>, use: Use) -> Use {
  decreases height(by_use, use)
  claim if is_in_order(by_use) { not by_use.has(result) }

  withdrawal = by_use.get(use) else return use
  if height(by_use, withdrawal.successor) >= height(by_use, use) { return use }
  chain_end(by_use, withdrawal.successor)
}

proof fn adding_moves_the_end(
  before: Map<Use, Withdrawal>,
  after: Map<Use, Withdrawal>,
  target: Use,
  successor: Use,
  use: Use,
) {
  require is_in_order(before), is_in_order(after)
  require not before.has(target),
    not after.has(successor),
    after.get(target)?.successor == successor
  require every other: Use { other == target or after.get(other) == before.get(other) }
  decreases height(before, use)
  claim chain_end(after, use)
    == if chain_end(before, use) == target { successor } else { chain_end(before, use) }

  if before.get(use) is some(withdrawal) {
    adding_moves_the_end(before, after, target, successor, withdrawal.successor)
  }
}

// Some successors have been moved on to the ends of their chains, and nothing else has changed.
spec fn is_shortened(before: Map<Use, Withdrawal>, after: Map<Use, Withdrawal>) -> Bool {
  after.size == before.size and every use: Use {
    if before.get(use) is some(was) {
      after.get(use) is some(now)
        and now.number == was.number
        and (now.successor == was.successor or now.successor == chain_end(before, use))
    } else {
      not after.has(use)
    }
  }
}

proof fn shortening_keeps_the_end(
  before: Map<Use, Withdrawal>,
  after: Map<Use, Withdrawal>,
  use: Use,
) {
  require is_in_order(before), is_shortened(before, after)
  decreases height(before, use)
  claim chain_end(after, use) == chain_end(before, use)

  if before.get(use) is some(withdrawal) {
    shortening_keeps_the_end(before, after, withdrawal.successor)
  }
}

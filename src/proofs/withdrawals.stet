part of withdrawals

// The most successors that could still follow this notice.
spec fn height(by_id: Map<TextId, Withdrawal>, id: TextId) -> Int {
  if by_id.get(id) is some(withdrawal) { max(by_id.size - withdrawal.number, 0) } else { 0 }
}

spec fn chain_end(by_id: Map<TextId, Withdrawal>, id: TextId) -> TextId {
  decreases height(by_id, id)
  claim if is_in_order(by_id) { not by_id.has(result) }

  withdrawal = by_id.get(id) else return id
  if height(by_id, withdrawal.successor) >= height(by_id, id) { return id }
  chain_end(by_id, withdrawal.successor)
}

proof fn adding_moves_the_end(
  before: Map<TextId, Withdrawal>,
  after: Map<TextId, Withdrawal>,
  target: TextId,
  successor: TextId,
  id: TextId,
) {
  require is_in_order(before), is_in_order(after)
  require not before.has(target),
    not after.has(successor),
    after.get(target)?.successor == successor
  require every other: TextId { other == target or after.get(other) == before.get(other) }
  decreases height(before, id)
  claim chain_end(after, id)
    == if chain_end(before, id) == target { successor } else { chain_end(before, id) }

  if before.get(id) is some(withdrawal) {
    adding_moves_the_end(before, after, target, successor, withdrawal.successor)
  }
}

// Some successors have been moved on to the ends of their chains, and nothing else has changed.
spec fn is_shortened(before: Map<TextId, Withdrawal>, after: Map<TextId, Withdrawal>) -> Bool {
  after.size == before.size and every id: TextId {
    if before.get(id) is some(was) {
      after.get(id) is some(now)
        and now.number == was.number
        and (now.successor == was.successor or now.successor == chain_end(before, id))
    } else {
      not after.has(id)
    }
  }
}

proof fn shortening_keeps_the_end(
  before: Map<TextId, Withdrawal>,
  after: Map<TextId, Withdrawal>,
  id: TextId,
) {
  require is_in_order(before), is_shortened(before, after)
  decreases height(before, id)
  claim chain_end(after, id) == chain_end(before, id)

  if before.get(id) is some(withdrawal) {
    shortening_keeps_the_end(before, after, withdrawal.successor)
  }
}

test "a renewed text starts afresh, and the notices that it had replaced keep their successor" {
  (a, b, c, d) = (TextId(0), TextId(1), TextId(2), TextId(3))
  var withdrawn = Withdrawals.new()
  withdrawn.add(a, b)
  withdrawn.add(b, c)
  withdrawn.renew(b)
  expect not withdrawn.has(b) and withdrawn.latest(b) == b and withdrawn.latest(a) == c

  withdrawn.add(c, b)
  expect withdrawn.latest(a) == b

  withdrawn.add(b, d)
  expect [a, b, c].all(id => withdrawn.has(id) and withdrawn.find_latest(id) == d)
}

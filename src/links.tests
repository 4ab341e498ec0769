const now: Date = 100

fn link(target: Int, replacement: Int, issued: Date = undated, through: Date = now) -> Link {
  Link {
    target: TextId(target),
    replacement: TextId(replacement),
    issued,
    through: if issued == undated { through } else { issued },
  }
}

// Looks for a chain from text 1 at one date to text 3 at another.
fn chain_in(all: [Link], from: Date, to: Date, max_links: Size = 100) -> Chain {
  var links = Links.new(), steps_left = max_links
  for next in all { links.add(next) }
  links.search(
    Version { id: TextId(1), date: from },
    Version { id: TextId(3), date: to },
    edit steps_left,
  )
}

test "a chain's links have to be in the order of their dates, which may be equal" {
  expect chain_in([link(1, 2, 5), link(2, 3, 5)], 5, 5) is :found
  expect chain_in([link(1, 2, 5), link(2, 3, 6)], 4, 7) is :found
  expect chain_in([link(1, 2, 6), link(2, 3, 5)], 4, 7) is :absent
  expect chain_in([link(1, 2, 5), link(2, 3, 6)], 6, 7) is :absent
  expect chain_in([link(1, 2, 5), link(2, 3, 6)], 4, 5) is :absent
}

test "an undated link follows any from before it arrived, and any can follow it" {
  expect chain_in([link(1, 2, 9), link(2, 3)], 9, undated) is :found
  expect chain_in([link(1, 2), link(2, 3, 5)], 9, 5) is :found
  expect chain_in([link(1, 2, now + 1), link(2, 3)], 9, 9) is :absent
}

test "a text is searched again if it's reached at a later date" {
  expect chain_in([link(1, 2, 6), link(2, 3, 5), link(4, 3, 8), link(2, 4, 7)], 4, 9) is :found
  expect chain_in([link(1, 2, 6), link(4, 3, 8), link(2, 3, 5), link(2, 4, 7)], 4, 9) is :found
}

test "it takes no steps to see that dated links don't lead to an earlier date" {
  expect chain_in([link(1, 2, 5), link(2, 3, 6)], 7, 6, max_links: 0) is :absent
}

test "undated links take a step each, whenever they arrived" {
  all = [link(5, 2), link(4, 3), link(2, 3, through: 50), link(2, 4, through: 60)]
  expect chain_in(all, undated, undated, max_links: 4) is :absent
  expect chain_in(all, undated, undated, max_links: 3) is :gave_up
}

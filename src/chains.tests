import ./marks { Reading }

fn between(one: Size, other: Size) -> Mark {
  Mark {
    line: 1,
    first: Reading { clock: one, shown: 0 },
    second: Reading { clock: other, shown: 0 },
  }
}

test "a chain runs through the clocks in between, and leaves out the rest" {
  links = trace(5, [between(0, 1), between(2, 3), between(1, 4)], 4)
  expect links[0] == Link { steps: 2, via: 1 }
  expect links[1] == Link { steps: 1, via: 4 }
  expect links[2] is none and links[3] is none
}

test "the shortest chain is the one that's found" {
  links = trace(4, [between(2, 3), between(1, 2), between(0, 1), between(0, 3)], 3)
  expect links[0] == Link { steps: 1, via: 3 }
}

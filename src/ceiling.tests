fn job(ticket: Size, left: Size, right: Size) -> Job { Job { ticket, left, right } }

// Three tickets that all need sole 0, which is item 1.
const rivals: List<Job> = [job(0, 0, 1), job(1, 0, 2), job(2, 3, 0)]

test "a price on each ticket allows a job for each" {
  expect Prices { items: [1, 0, 1, 0, 1] }.ceiling(rivals) == 3
}

test "a price on a sole that every option needs allows one job" {
  expect Prices { items: [0, 7] }.ceiling(rivals) == 1
}

test "prices that leave an option free show nothing" {
  expect Prices { items: [1, 0, 1] }.ceiling(rivals) is none
}

test "no options allow no jobs" { expect Prices { items: [] }.ceiling([]) == 0 }

test "groups show that two sets of three soles allow two jobs, and not three" {
  options = [job(0, 0, 1), job(1, 1, 2), job(2, 2, 0), job(3, 3, 4), job(4, 4, 5), job(5, 5, 3)]
  expect Prices { items: [0, 1, 0, 1, 0, 1, 0, 1, 0, 1, 0, 1] }.ceiling(options) == 3

  first = Group { marks: [0, 1, 0, 1, 0, 1] }
  second = Group { marks: [0, 0, 0, 0, 0, 0, 0, 1, 0, 1, 0, 1] }
  groups = [first, second].map(group => PricedGroup { group, price_per_pair: 1 })
  expect Prices { items: [], groups }.ceiling(options) == 2
}

import ./samples { singles, stocked }

test "first fit skips a job that clashes, or that isn't an option" {
  first = Job { ticket: 0, left: 0, right: 1 }
  same_ticket = Job { ticket: 0, left: 2, right: 3 }
  same_sole = Job { ticket: 1, left: 1, right: 2 }
  made_up = Job { ticket: 1, left: 4, right: 5 }
  last = Job { ticket: 1, left: 2, right: 3 }

  options = [first, same_ticket, same_sole, last]
  expect first_fit(singles, options, [first, same_ticket, same_sole, made_up, last])
    == [first, last]
}

test "two jobs clash exactly when they have an item in common" {
  a = Job { ticket: each(0..2), left: each(0..3), right: each(0..3) }
  b = Job { ticket: 0, left: 0, right: 1 }
  expect clash(singles, a, b) == items_of(a).any(item => takes(b, item))
  expect items_of(a).all(item => item < item_count([a]))
}

test "a split shares out the options that take its item, and keeps the rest in both halves" {
  early = Job { ticket: 0, left: 0, right: 1 }
  apart = Job { ticket: 0, left: 2, right: 3 }
  late = Job { ticket: 1, left: 2, right: 0 }
  halves = Split { item: sole_item(0), pivot: late }.apply([early, apart, late])
  expect halves.0 == [early, apart] and halves.1 == [apart, late]
}

test "first fit takes a sole until there's none left" {
  options = List.filled_by(3, ticket => Job { ticket, left: 0, right: 0 })
    + [Job { ticket: 3, left: 0, right: 1 }]

  expect first_fit(stocked([5, 1]), options, options).map(job => job.ticket) == [0, 1, 3]
}

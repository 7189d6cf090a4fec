import ./samples { singles, stocked }

test "first fit skips a job that clashes, or that isn't an option" {
  first = Job { ticket: 0, left: 0, right: 1 }
  same_ticket = Job { ticket: 0, left: 2, right: 3 }
  same_sole = Job { ticket: 1, left: 1, right: 2 }
  made_up = Job { ticket: 1, left: 4, right: 5 }
  last = Job { ticket: 1, left: 2, right: 3 }

  options = [first, same_ticket, same_sole, last]
  expect first_fit(singles, options, [first, same_ticket, same_sole, made_up, last])
    == [first, last]
}

test "two jobs clash exactly when they have an item in common" {
  a = Job { ticket: each(0..2), left: each(0..3), right: each(0..3) }
  b = Job { ticket: 0, left: 0, right: 1 }
  expect clash(singles, a, b) == ticket_and_soles(a).any(item => takes(b, item))
  expect ticket_and_soles(a).all(item => item < item_count([a]))
}

test "a job is charged the same whether its items are visited, weighed or counted" {
  job = Job {
    ticket: each(0..2),
    left: each(0..2),
    right: each(0..2),
    is_substitute: each(false, true),
  }

  var visited = List<Item>()
  for_each_item(job, item => visited.push(item))
  for item in 0..item_count([job]) {
    weights = List.filled_by(item_count([job]), other => if other == item { 1.0 } else { 0.0 })
    expect visited.count(other => other == item) == need(job, item)
    expect weigh_items(weights, job) == F64(need(job, item))
  }
}

test "a split shares out the options that take its item, and keeps the rest in both halves" {
  early = Job { ticket: 0, left: 0, right: 1 }
  apart = Job { ticket: 0, left: 2, right: 3 }
  late = Job { ticket: 1, left: 2, right: 0 }
  halves = Split { item: line_item(0), pivot: late }.apply([early, apart, late])
  expect halves.0 == [early, apart] and halves.1 == [apart, late]
}

test "first fit takes a sole until there's none left" {
  options = List.filled_by(3, ticket => Job { ticket, left: 0, right: 0 })
    + [Job { ticket: 3, left: 0, right: 1 }]

  expect first_fit(stocked([5, 1]), options, options).map(job => job.ticket) == [0, 1, 3]
}

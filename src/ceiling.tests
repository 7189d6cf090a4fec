import ./packing { Item, allowance, line_item, ticket_item }
import ./samples { job, singles, stocked }

// A list with this amount for each of the items, and 0 for those before them.
fn on(items: [Item], amount: u32 = 1) -> List<u32> {
  last = items.max() else return []
  List.filled_by(last + 1, item => if items.has(item) { amount } else { 0 })
}

fn tickets(count: Size) -> List<Item> { List.filled_by(count, ticket_item) }
fn lines(from: Size, to: Size) -> List<Item> { List.filled_by(to, line_item)[from..] }

// Three tickets that all need sole 0.
const rivals: List<Job> = [job(0, 0, 1), job(1, 0, 2), job(2, 3, 0)]

test "a price on each ticket allows a job for each" {
  expect Prices { items: on(tickets(3)) }.ceiling(singles, rivals) == 3
}

test "a price on a sole that every option needs allows one job" {
  expect Prices { items: on([line_item(0)], 7) }.ceiling(singles, rivals) == 1
}

test "prices that leave an option free show nothing" {
  expect Prices { items: on(tickets(2)) }.ceiling(singles, rivals) is none
}

test "no options allow no jobs" { expect Prices { items: [] }.ceiling(singles, []) == 0 }

test "groups show that two sets of three soles allow two jobs, and not three" {
  options = [job(0, 0, 1), job(1, 1, 2), job(2, 2, 0), job(3, 3, 4), job(4, 4, 5), job(5, 5, 3)]
  expect Prices { items: on(lines(0, 6)) }.ceiling(singles, options) == 3

  first = Group { marks: on(lines(0, 3)) }
  second = Group { marks: on(lines(3, 6)) }
  groups = [first, second].map(group => PricedGroup { group, price_per_pair: 1 })
  expect Prices { items: [], groups }.ceiling(singles, options) == 2
}

test "a sole's price counts once for each of it that there is" {
  expect Prices { items: on([line_item(0)], 7) }.ceiling(stocked([2, 1, 1, 1]), rivals) == 2
}

test "a group shows that two lines of three soles allow two jobs, and not three" {
  options = [job(0, 0, 0), job(1, 0, 0), job(2, 1, 1), job(3, 1, 1)]
  expect Prices { items: on(lines(0, 2)) }.ceiling(stocked([3, 3]), options) == 3

  groups =
    lines(0, 2).map(item => PricedGroup { group: Group { marks: on([item]) }, price_per_pair: 1 })

  expect Prices { items: [], groups }.ceiling(stocked([3, 3]), options) == 2
}

test "a price on the allowance counts only for substitutes" {
  options = List.filled_by(3, ticket => Job { ticket, left: 0, right: 0, is_substitute: true })
  supplies = stocked([8], substitutes: 2)
  expect Prices { items: on([allowance], 5) }.ceiling(supplies, options) == 2
  expect Prices { items: on([allowance], 5) }.ceiling(supplies, options + [job(3, 0, 0)]) is none
}

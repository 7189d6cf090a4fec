import random
import ./drawn
import ./model
import ./samples { Pile, Shelf, asking, outline, rushed, small_shop, stock_line, ticket }
import ./shop { Ticket }

test "an easy ticket doesn't take the only soles that a hard one can use" {
  tickets = [ticket("small", 240, 85), ticket("large", 290, 105)]
  stock = [
    stock_line("a", 300, 115),
    stock_line("b", 300, 115),
    stock_line("c", 250, 95, material: "leather"),
    stock_line("d", 250, 95, material: "leather"),
  ]

  expect best_jobs(Shop { tickets, stock, margin: 3 }).sorted_by(job => job.ticket)
    == [Job { ticket: 0, left: 2, right: 3 }, Job { ticket: 1, left: 0, right: 1 }]
}

test "one ticket is given up when that finishes two" {
  uneven = Ticket { id: "uneven", left: outline(290, 105), right: outline(240, 85) }
  tickets = [ticket("large", 290, 105), uneven, uneven]
  stock = [
    stock_line("a", 290, 105),
    stock_line("b", 290, 105),
    stock_line("c", 240, 85),
    stock_line("d", 240, 85),
  ]
  expect best_jobs(Shop { tickets, stock, margin: 0 }).map(job => job.ticket).sorted() == [1, 2]
}

test "a plan finishes as many jobs as trying everything does" (pile: Pile, shelf: Shelf) {
  sample = small_shop(pile, shelf)
  jobs = best_jobs(sample)
  expect jobs.size == model.most_jobs(sample)
  expect jobs.all(job => model.is_allowed_job(sample, job.ticket, job.left, job.right))
  expect Set.of(jobs.map(job => job.ticket)).size == jobs.size
  expect Set.of(jobs.map(job => job.left) + jobs.map(job => job.right)).size == 2 * jobs.size
}

test "each ticket that's left over gets its own reason" {
  tickets = [
    ticket("huge", 400, 150),
    Ticket { id: "huge left", left: outline(400, 95), right: outline(270, 95) },
    Ticket { id: "huge right", left: outline(270, 95), right: outline(270, 150) },
    ticket("only odd soles fit", 310, 110),
  ]

  stock = [stock_line("a", 320, 120), stock_line("b", 320, 120, thickness: 5)]
  expect make(Shop { tickets, stock, margin: 3 }).leftovers.map(left_over => left_over.reason)
    == [:neither_shoe_fits, :left_does_not_fit, :right_does_not_fit, :no_matching_pair]
}

test "only the jobs that took a ticket's soles are blamed" {
  tickets = [ticket("large", 290, 105), ticket("large too", 290, 105), ticket("small", 240, 85)]
  stock = [
    stock_line("a", 290, 105),
    stock_line("b", 290, 105),
    stock_line("c", 240, 85),
    stock_line("d", 240, 85),
  ]
  planned = make(Shop { tickets, stock, margin: 0 })
  [Leftover { ticket: loser, reason: :soles_taken([rival]), could_offer: [] }] =
    planned.leftovers else panic("one large ticket loses to the other")

  expect loser + rival.ticket == 1
}

test "an odd sole in each of many materials doesn't slow the search" {
  var sample = Shop { tickets: [], stock: [], margin: 3 }
  for n in 0..30 { sample.tickets.push(ticket("T{n}", 270, 95)) }
  for n in 0..60 {
    sample.stock.push(stock_line("S{n}", 300, 110, material: "kind {n / 5}"))
  }

  expect best_jobs(sample).size == 24
}

test "large soles stay on the shelf if smaller ones will do" {
  stock = [
    stock_line("a", 320, 120),
    stock_line("b", 280, 101),
    stock_line("c", 310, 115),
    stock_line("d", 276, 101),
  ]
  expect best_jobs(Shop { tickets: [ticket("t", 270, 95)], stock, margin: 3 })
    == [Job { ticket: 0, left: 1, right: 3 }]
}

type Few = Int where 1 <= it <= 4

test "quantities finish as many jobs as a line for each sole does" (
  pile: Pile,
  shelf: Shelf,
  quantities: [Few; 4],
) {
  var sample = small_shop(pile, shelf)
  sample.stock.truncate(quantities.size)
  for line, edit stocked in sample.stock { stocked.quantity = quantities[line] }

  jobs = best_jobs(sample)
  expect jobs.size == model.most_jobs(model.one_per_line(sample))
  taken = jobs.map(job => job.left) + jobs.map(job => job.right)
  for line, stocked in sample.stock { expect taken.count(at => at == line) <= stocked.quantity }
}

test "an odd quantity in each of many materials doesn't slow the search" {
  tickets = List.filled_by(30, n => ticket("T{n}", 270, 95))
  stock = List.filled_by(12, n => stock_line("S{n}", 300, 110, material: "kind {n}", quantity: 5))
  expect best_jobs(Shop { tickets, stock, margin: 3 }).size == 24
}

test "the search is given the same supplies for a thousand of a sole as for any more" {
  tickets = List.filled_by(40, n => ticket("T{n}", 270, 95))
  thousand = Shop { tickets, stock: [stock_line("S", 300, 110, quantity: 1000)], margin: 3 }
  more = Shop {
    ..thousand,
    stock: [stock_line("S", 300, 110, quantity: each(1_000_000, Int.max_value()))],
  }

  expect all_supplies(more) == all_supplies(thousand)
  expect make(more).jobs.size == 40
}

test "with requests, a plan has the jobs and substitutes that trying everything does" (seed: u64) {
  var rng = random.new(seed)
  sample = drawn.draw_choosy_shop(edit rng)
  choices = best_jobs(sample).map(job => model.choice(sample, job.ticket, job.right))
  expect not choices.has(none)
  expect (choices.size, choices.count(choice => choice != 1), 0)
    == model.best_counts(model.one_per_line(sample))
}

fn served(sample: Shop) -> List<Size> { best_jobs(sample).map(job => job.ticket).sorted() }

test "whichever tickets are rush, those are the ones that are served" {
  is_rush = [each(true, false), each(true, false), each(true, false), each(true, false)]
  tickets = List.filled_by(4, n => Ticket { ..ticket("T{n}", 270, 95), is_rush: is_rush[n] })
  pairs = each(1..4)
  done =
    served(Shop { tickets, stock: [stock_line("S", 300, 110, quantity: 2 * pairs)], margin: 3 })
  expect done.size == pairs
  expect done.count(n => is_rush[n]) == min(pairs, is_rush.count(flag => flag))
}

test "a rush ticket waits if it would take the place of two jobs" {
  uneven = Ticket { id: "uneven", left: outline(290, 105), right: outline(240, 85) }
  tickets = [rushed(ticket("large", 290, 105)), uneven, uneven]
  stock = [stock_line("large", 290, 105, quantity: 2), stock_line("small", 240, 85, quantity: 2)]
  expect served(Shop { tickets, stock, margin: 0 }) == [1, 2]
}

test "a rush ticket waits if it would be one more substitute" {
  tickets = [rushed(asking("T0", ["leather", "rubber"])), asking("T1", ["rubber"])]
  expect served(Shop { tickets, stock: [stock_line("S", 300, 110, quantity: 2)], margin: 3 }) == [1]
}

test "a rush ticket waits if making room for it would add a substitute" {
  tickets = [
    rushed(asking("T0", ["leather"])),
    rushed(asking("T1", ["leather", "rubber"])),
    asking("T2", ["rubber"]),
  ]
  stock = [
    stock_line("L", 300, 110, material: "leather", quantity: 2),
    stock_line("R", 300, 110, quantity: 2),
  ]
  expect served(Shop { tickets, stock, margin: 3 }) is [0 | 1, 2]
}

test "in drawn shops, rush changes who waits, and finishes as many as trying everything does" {
  var rng = random.new(1), changed = 0
  for _ in 0..1000 {
    sample = drawn.draw_rush_shop(edit rng)
    unhurried = Shop { ..sample, tickets: sample.tickets.map(t => Ticket { ..t, is_rush: false }) }
    rush_count = served(sample).count(at => sample.tickets[at].is_rush)
    expect rush_count == model.best_counts(model.one_per_line(sample)).2
    if rush_count > served(unhurried).count(at => sample.tickets[at].is_rush) { changed += 1 }
  }

  expect changed >= 20
}

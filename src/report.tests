import ./samples { asking, between, stock_line, ticket }

// Reports on a shop that has soles for all but one of its tickets, which are all alike.
fn one_too_many(job_count: Size) -> Text {
  tickets = List.filled_by(job_count + 1, n => ticket("T{n}", 270, 95))
  stock = List.filled_by(2 * job_count, n => stock_line("S{n}", 300, 110))
  jobs = List.filled_by(job_count, n => Job { ticket: n, left: 2 * n, right: 2 * n + 1 })
  leftovers: List<Leftover> = [Leftover { ticket: job_count, reason: :soles_taken(jobs) }]
  write(Shop { tickets, stock, margin: 3 }, Plan { jobs, leftovers })
}

test "a few rivals are named, and more are counted" {
  expect one_too_many(5).ends_with("went to T0, T1, T2, T3 or T4\n")
  expect one_too_many(6).ends_with("went to one of 6 other jobs\n")
}

test "every count in a large report is plain digits" {
  job_count = each(998, 999, 1000, 12_345)
  report = one_too_many(job_count)
  expect report.starts_with("{job_count} of {job_count + 1} tickets can")
  expect report.ends_with("one of {job_count} other jobs\n")
  for at in 1..report.size - 1 {
    expect report[at] != ',' or not report[at - 1].is_digit() or not report[at + 1].is_digit()
  }
}

test "the shoe that's too large is named, with its size" {
  uneven = shop.Ticket {
    id: "T1",
    left: samples.outline(270, 95),
    right: samples.outline(280, 99.5),
  }

  short = Shop { tickets: [uneven], stock: [stock_line("S1", 276, 101)], margin: 3 }
  expect write(short, plan.make(short)).ends_with("the right shoe (280 x 99.5)\n")

  bare = Shop { ..short, stock: [] }
  expect write(bare, plan.make(bare)).ends_with("either shoe (270 x 95, 280 x 99.5)\n")
}

test "an id can't send commands to the terminal" {
  sample = Shop { tickets: [ticket("T\u{1b}[2J", 270, 95)], stock: [], margin: 3 }
  expect not write(sample, plan.make(sample)).contains("\u{1b}")
}

fn expect_reason(left_over: shop.Ticket, reason: Str) {
  stock = [stock_line("S", 300, 110, material: "felt", thickness: 9, quantity: 2)]
  sample = Shop { tickets: [ticket("T1", 270, 95), left_over], stock, margin: 3 }
  jobs: List<Job> = [Job { ticket: 0, left: 0, right: 0 }]
  planned = Plan { jobs, leftovers: [leftover.explain(sample, jobs, 1)] }
  expect write(sample, planned).ends_with("  {reason}\n")
}

test "a request that no pair meets is read back" {
  expect_reason(
    asking("T2", ["leather", "cork", "crepe"], between(4, 6)),
    "no pair that fits is leather, cork or crepe, 4 to 6 mm",
  )
  expect_reason(asking("T2", ["leather", "cork"]), "no pair that fits is leather or cork")
  expect_reason(asking("T2", ["felt"], between(5, 5)), "no pair that fits is felt, 5 mm")
  expect_reason(asking("T2", [], between(5, 5)), "no pair that fits is 5 mm")
}

test "only a ticket that asks for something is told of the pairs that fit as asked" {
  as_asked = "each pair that fits as asked has a sole that went to T1"
  expect_reason(asking("T2", ["felt"]), as_asked)
  expect_reason(asking("T2", [], between(1, 9)), as_asked)
  expect_reason(asking("T2", []), "each pair that fits has a sole that went to T1")
}

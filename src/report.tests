import ./samples { sole, ticket }

// Reports on a shop that has soles for all but one of its tickets, which are all alike.
fn one_too_many(job_count: Size) -> Text {
  tickets = List.filled_by(job_count + 1, n => ticket("T{n}", 270, 95))
  soles = List.filled_by(2 * job_count, n => sole("S{n}", 300, 110))
  jobs = List.filled_by(job_count, n => Job { ticket: n, left: 2 * n, right: 2 * n + 1 })
  leftovers: List<Leftover> = [Leftover { ticket: job_count, reason: :soles_taken(jobs) }]
  write(Shop { tickets, soles, margin: 3 }, Plan { jobs, leftovers })
}

test "a few rivals are named, and more are counted" {
  expect one_too_many(5).ends_with("went to T0, T1, T2, T3 or T4\n")
  expect one_too_many(6).ends_with("went to one of 6 other jobs\n")
}

test "the shoe that's too large is named, with its size" {
  uneven = shop.Ticket {
    id: "T1",
    left: samples.outline(270, 95),
    right: samples.outline(280, 99.5),
  }

  short = Shop { tickets: [uneven], soles: [sole("S1", 276, 101)], margin: 3 }
  expect write(short, plan.make(short)).ends_with("the right shoe (280 x 99.5)\n")

  bare = Shop { ..short, soles: [] }
  expect write(bare, plan.make(bare)).ends_with("either shoe (270 x 95, 280 x 99.5)\n")
}

test "an id can't send commands to the terminal" {
  sample = Shop { tickets: [ticket("T\u{1b}[2J", 270, 95)], soles: [], margin: 3 }
  expect not write(sample, plan.make(sample)).contains("\u{1b}")
}

import ./samples { asking, stock_line, ticket }

test "each job moves down to a smaller pair, even one that another job has just freed" {
  tickets = [ticket("medium", 270, 95), ticket("small", 240, 85)]
  stock = [
    stock_line("large", 300, 110),
    stock_line("large too", 300, 110),
    stock_line("medium", 270, 95),
    stock_line("medium too", 270, 95),
    stock_line("small", 240, 85, material: "leather"),
    stock_line("small too", 240, 85, material: "leather"),
  ]

  var jobs: List<Job> = [Job { ticket: 0, left: 0, right: 1 }, Job { ticket: 1, left: 2, right: 3 }]
  trade_down(Shop { tickets, stock, margin: 0 }, edit jobs)
  expect jobs == [Job { ticket: 0, left: 2, right: 3 }, Job { ticket: 1, left: 4, right: 5 }]
}

test "jobs move down to a smaller line until it runs out" {
  tickets = List.filled(2, ticket("t", 270, 95))
  stock = [stock_line("small", 270, 95, quantity: 3), stock_line("large", 300, 110, quantity: 4)]
  var jobs = List.filled_by(2, at => Job { ticket: at, left: 1, right: 1 })
  trade_down(Shop { tickets, stock, margin: 0 }, edit jobs)
  expect jobs == [Job { ticket: 0, left: 0, right: 0 }, Job { ticket: 1, left: 0, right: 1 }]
}

test "a job moves to the earliest material that's left, and then to the least area in it" {
  tickets = [asking("t", ["cork", "leather", "rubber"])]
  stock = [
    stock_line("small", 270, 95, quantity: 2),
    stock_line("large", 300, 110, material: "leather", quantity: 2),
    stock_line("medium", 280, 100, material: "leather", quantity: 2),
    stock_line("odd", 270, 95, material: "cork"),
  ]

  var jobs: List<Job> = [Job { ticket: 0, left: 0, right: 0, is_substitute: true }]
  trade_down(Shop { tickets, stock, margin: 0 }, edit jobs)
  expect jobs == [Job { ticket: 0, left: 2, right: 2, is_substitute: true }]
}

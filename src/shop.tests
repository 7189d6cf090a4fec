import ./samples { asking, between, outline, stock_line, ticket }

test "a sole needs the margin on all four edges, and no more" {
  shop = Shop { tickets: [], stock: [], margin: 2.5 }
  shoe = outline(270, 95)
  expect shop.fits(stock_line("exact", 275, 100), shoe)
  expect not shop.fits(stock_line("short", 274.999, 100), shoe)
  expect not shop.fits(stock_line("narrow", 275, 99.999), shoe)
  expect not shop.fits(stock_line("sideways", 100, 275), shoe)
}

test "a job takes two different soles of one material and thickness" {
  stock = [
    stock_line("a", 300, 110),
    stock_line("leather", 300, 110, material: "leather"),
    stock_line("thick", 300, 110, thickness: 5),
    stock_line("b", 300, 110),
  ]

  expect Shop { tickets: [ticket("t", 270, 95)], stock, margin: 3 }.options_for(0)
    == [Job { ticket: 0, left: 0, right: 3 }]
}

test "each shoe is measured by itself" {
  uneven = Ticket { id: "t", left: outline(280, 90), right: outline(260, 100) }
  stock = [stock_line("wide", 260, 100), stock_line("long", 280, 90)]
  expect Shop { tickets: [uneven], stock, margin: 0 }.options_for(0)
    == [Job { ticket: 0, left: 1, right: 0 }]
}

test "a job can take both soles from one line, if it has two" {
  stock = [stock_line("one", 300, 110), stock_line("two", 300, 110, quantity: 2)]
  expect Shop { tickets: [ticket("t", 270, 95)], stock, margin: 3 }.options_for(0)
    == [Job { ticket: 0, left: 0, right: 1 }, Job { ticket: 0, left: 1, right: 1 }]
}

test "a ticket gets only a material on its list, and a thickness in its range or at either end" {
  stock = [
    stock_line("thin", 300, 110, thickness: 3.999, quantity: 2),
    stock_line("least", 300, 110, thickness: 4, quantity: 2),
    stock_line("most", 300, 110, material: "leather", thickness: 6, quantity: 2),
    stock_line("thick", 300, 110, thickness: 6.001, quantity: 2),
    stock_line("crepe", 300, 110, material: "crepe", thickness: 5, quantity: 2),
  ]

  shop = Shop { tickets: [asking("t", ["leather", "rubber"], between(4, 6))], stock, margin: 3 }
  expect shop.options_for(0).map(job => job.left) == [1, 2]
  expect shop.fitting_pairs(0).size == 5
}

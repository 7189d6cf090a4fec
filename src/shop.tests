import ./samples { asking, between, outline, sole, ticket }

test "a sole needs the margin on all four edges, and no more" {
  shop = Shop { tickets: [], stock: [], margin: 2.5 }
  shoe = outline(270, 95)
  expect shop.fits(sole("exact", 275, 100), shoe)
  expect not shop.fits(sole("short", 274.999, 100), shoe)
  expect not shop.fits(sole("narrow", 275, 99.999), shoe)
  expect not shop.fits(sole("sideways", 100, 275), shoe)
}

test "a job takes two different soles of one material and thickness" {
  stock = [
    sole("a", 300, 110),
    sole("leather", 300, 110, material: "leather"),
    sole("thick", 300, 110, thickness: 5),
    sole("b", 300, 110),
  ]

  expect Shop { tickets: [ticket("t", 270, 95)], stock, margin: 3 }.options_for(0)
    == [Job { ticket: 0, left: 0, right: 3 }]
}

test "each shoe is measured by itself" {
  uneven = Ticket { id: "t", left: outline(280, 90), right: outline(260, 100) }
  stock = [sole("wide", 260, 100), sole("long", 280, 90)]
  expect Shop { tickets: [uneven], stock, margin: 0 }.options_for(0)
    == [Job { ticket: 0, left: 1, right: 0 }]
}

test "a job can take both soles from one line, if it has two" {
  stock = [sole("one", 300, 110), sole("two", 300, 110, quantity: 2)]
  expect Shop { tickets: [ticket("t", 270, 95)], stock, margin: 3 }.options_for(0)
    == [Job { ticket: 0, left: 0, right: 1 }, Job { ticket: 0, left: 1, right: 1 }]
}

test "a ticket gets only a material on its list, and a thickness in its range or at either end" {
  stock = [
    sole("thin", 300, 110, thickness: 3.999, quantity: 2),
    sole("least", 300, 110, thickness: 4, quantity: 2),
    sole("most", 300, 110, material: "leather", thickness: 6, quantity: 2),
    sole("thick", 300, 110, thickness: 6.001, quantity: 2),
    sole("crepe", 300, 110, material: "crepe", thickness: 5, quantity: 2),
  ]

  shop = Shop { tickets: [asking("t", ["leather", "rubber"], between(4, 6))], stock, margin: 3 }
  expect shop.options_for(0).map(job => job.left) == [1, 2]
  expect shop.fitting_pairs(0).size == 5
}

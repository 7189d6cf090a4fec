// An id goes by how it looks, since that's all that the plan shows.
import server/scenarios { write_file }
import ../command { expect_refused, with_tool }
import ../files {
  all_spaces, complaint, counted_header, gaps_of, sole_header, stock_in, ticket_header, tickets_in,
}

// ## Repeats

test "an id can't be used twice" {
  expect complaint(sole_header + "S1,300,110,rubber,4\n\n S1 ,290,100,crepe,6\n")
    == "4: the id S1 is already on line 2"
}

test "two ids that would look the same in the plan are one id used twice" {
  (first, second) = each(
    ("S1", "S1\u{200e}"),
    ("S1", "S\u{200b}1"),
    ("S1", "\u{feff} S1"),
    ("\u{e9}", "e\u{301}"),
    ("S\u{1}", "S\u{2}"),
  )

  expect complaint(sole_header + "{first},300,110,rubber,4\n{second},300,110,rubber,4\n")
    == "3: the id {second} is already on line 2"
}

test "an id that looks like that of a sold-out line is a repeat" with scenarios {
  soles = counted_header + "S1,260,100,rubber,4,0\n\nS\u{200b}1,300,110,rubber,4,2\n"
  with_tool(() => {
    write_file("tickets", "{ticket_header.trim()},customer\nT1,250,90,250,90,Ann\n")
    expect_refused("soles", soles, "line 4: the id S\u{200b}1 is already on line 2")
  })
}

test "a no-break space doesn't make another id" {
  expect complaint(sole_header + "S 1,300,110,rubber,4\nS\u{a0}1,300,110,rubber,4\n")
    == "3: the id S\u{a0}1 is already on line 2"
}

// A tab in an id is printed as a mark, so it doesn't look like a gap.
test "two ids that differ only in the kind or width of a gap are one id used twice" {
  gap = each(all_spaces().filter(space => not space.is_unsafe_to_print()).flat_map(gaps_of))
  expect complaint(sole_header + "S 1,1,1,a,1\nS{gap}1,1,1,a,1\n").ends_with("already on line 2")
}

test "an id's capitals and accents count" {
  stock = stock_in(sole_header + "e,1,1,a,1\nE,1,1,a,1\n\u{e9},1,1,a,1\n")
  expect stock.map(read => read.id).join(" ") == "E e \u{e9}"
}

test "a name that can't be seen is blank" {
  expect complaint(sole_header + "\u{200e},300,110,rubber,4") == "2: id: can't be blank"
  expect complaint(sole_header + "S1,300,110,\u{200b} \u{200b},4") == "2: material: can't be blank"
}

// ## Order

test "tickets come back in the order of their ids" {
  tickets = tickets_in(ticket_header + "T10,1,1,1,1\nT9,1,1,1,1\nT2,1,1,1,1\n")
  expect tickets.map(ticket => ticket.id).join(" ") == "T2 T9 T10"
}

test "an id's place in the order depends on how it looks, and not on its bytes" {
  (first, second) =
    each(("T8\u{200b}", "T9"), ("T8", "\u{200b}T9"), ("\u{416}9", "A10"), ("e\u{301}9", "A10"))

  tickets = tickets_in(ticket_header + "{second},1,1,1,1\n{first},1,1,1,1\n")
  expect tickets.map(ticket => ticket.id) == [first, second]
  stock = stock_in(sole_header + "{second},1,1,a,1\n{first},1,1,a,1\n")
  expect stock.map(read => read.id) == [first, second]
}

// Which spellings are one material, and how it prints.
import unicode
import ../files { all_spaces, complaint, gaps_of, odd_words, sole_header, stock_in, unclosed_quote }
import ../samples { stock_line }

// ## Invisible characters and gaps

test "an invisible character doesn't make another material" {
  expect stock_in(sole_header + "S1,300,110,Rubber \u{200b},4") == [stock_line("S1", 300, 110)]
}

test "a no-break space doesn't make another material" {
  stock = stock_in(sole_header + "A,300,110,crepe rubber,4\nB,300,110,crepe\u{a0}rubber,4\n")
  expect stock[0].matches(stock[1])
}

test "however the gap between two words on a line was typed, they're the same material" {
  gap = each(all_spaces().flat_map(gaps_of))
  text = sole_header + "S1,300,110,\"soft{gap}crepe\",4"
  if gap.has('\n') or gap.has('\r') {
    expect complaint(text) == "2: {unclosed_quote}"
  } else {
    expect stock_in(text) == [stock_line("S1", 300, 110, material: "soft crepe")]
  }
}

test "a gap isn't the same as no gap" {
  stock = stock_in(sole_header + "S1,1,1,a b,1\nS 1,1,1,ab,1\n")
  expect not stock[0].matches(stock[1])
}

// ## Capitals and letters

test "a material keeps its letters" {
  expect stock_in(sole_header + "S1,300,110,Wei\u{df},4")[0].material == "wei\u{df}"
}

test "a material matches its capitals, and is spelled as a line has it, whichever comes first" {
  word = each(odd_words)
  rows = ["A,1,1,{word},4\n", "B,1,1,{unicode.upper(word)},4\n"]
  stock = stock_in(sole_header + rows.join(""))
  expect stock.map(read => read.material) == [word, word]
  expect stock_in(sole_header + rows.reversed().join("")) == stock
}

// The spec, worked out by trying everything. It calls none of the program's functions.
import ./shop { Outline, Shop, StockLine }

pub fn leaves_margin(shop: Shop, sole: Outline, shoe: Outline) -> Bool {
  shoe.length + shop.margin + shop.margin <= sole.length
    and shoe.width + shop.margin + shop.margin <= sole.width
}

pub fn pair_fits(shop: Shop, ticket: Int, left: Int, right: Int) -> Bool {
  left != right
    and shop.stock[left].material == shop.stock[right].material
    and shop.stock[left].thickness == shop.stock[right].thickness
    and leaves_margin(shop, shop.stock[left].outline, shop.tickets[ticket].left)
    and leaves_margin(shop, shop.stock[right].outline, shop.tickets[ticket].right)
}

// True if the pair fits, and the ticket accepts both of its soles.
pub fn is_allowed_job(shop: Shop, ticket: Int, left: Int, right: Int) -> Bool {
  pair_fits(shop, ticket, left, right)
    and choice(shop, ticket, left) is not none
    and choice(shop, ticket, right) is not none
}

// This is 1 for the ticket's first choice, 2 for its second, and none for a sole that it refuses.
pub fn choice(shop: Shop, ticket: Int, line: Int) -> Int? {
  request = shop.tickets[ticket].request
  sole = shop.stock[line]
  if request.thickness is some(range) {
    if sole.thickness < range.least or sole.thickness > range.most { return none }
  }

  for at, name in request.materials {
    if name == sole.material { return at + 1 }
  }

  if request.materials.is_empty() { 1 } else { none }
}

// Returns the most jobs, the fewest substitutes among plans with that many, and the most rush
// tickets among those. It follows every set of soles that the tickets could use up. Each set has a
// bit for each sole, and a score in which a substitute counts as -1.
pub fn best_counts(shop: Shop) -> (Int, Int, Int) {
  var best_by_set = Map.of_pairs([(u64(0), (0, 0))])
  for ticket in 0..shop.tickets.size {
    before = copy best_by_set
    for left in 0..shop.stock.size {
      for right in 0..shop.stock.size {
        if not is_allowed_job(shop, ticket, left, right) { continue }
        pair = (u64(1) << left) | (u64(1) << right)
        extra = Int(choice(shop, ticket, right) != 1)
        for used, earlier in before {
          if (used & pair) != 0 { continue }
          score = (earlier.0 - extra, earlier.1 + Int(shop.tickets[ticket].is_rush))
          edit best = best_by_set.get_or_insert(used | pair, score)
          if score > best { best = score }
        }
      }
    }
  }

  scores = best_by_set.map((used, score) => (Int(used.count_ones()) / 2, score.0, score.1))
  top = scores.max() else panic("the empty set is there")
  (top.0, -top.1, top.2)
}

pub fn most_jobs(shop: Shop) -> Int { best_counts(shop).0 }

// The same shop with a line for each sole, which is what the functions above expect.
pub fn one_per_line(shop: Shop) -> Shop {
  stock =
    shop.stock.flat_map(line => List.filled(Size(line.quantity), StockLine { ..line, quantity: 1 }))
  Shop { ..shop, stock }
}

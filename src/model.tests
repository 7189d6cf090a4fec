// The spec, worked out by trying everything. It calls none of the program's functions.
import ./shop { Outline, Shop, Sole }

pub fn leaves_margin(shop: Shop, sole: Outline, shoe: Outline) -> Bool {
  shoe.length + shop.margin + shop.margin <= sole.length
    and shoe.width + shop.margin + shop.margin <= sole.width
}

pub fn job_counts(shop: Shop, ticket: Int, left: Int, right: Int) -> Bool {
  left != right
    and shop.soles[left].material == shop.soles[right].material
    and shop.soles[left].thickness == shop.soles[right].thickness
    and leaves_margin(shop, shop.soles[left].outline, shop.tickets[ticket].left)
    and leaves_margin(shop, shop.soles[right].outline, shop.tickets[ticket].right)
}

// Follows every set of soles that the tickets could use up. Each set has a bit for each sole.
pub fn most_jobs(shop: Shop) -> Int {
  var used_sets = Set.of([u64(0)])
  for ticket in 0..shop.tickets.size {
    before = used_sets.keys()
    for left in 0..shop.soles.size {
      for right in 0..shop.soles.size {
        if not job_counts(shop, ticket, left, right) { continue }
        pair = (u64(1) << left) | (u64(1) << right)
        for used in before {
          if (used & pair) == 0 { used_sets.add(used | pair) }
        }
      }
    }
  }

  used_sets.map(used => Int(used.count_ones()) / 2).max() else panic("the empty set is there")
}

// The same shop with a line for each sole, which is what the functions above expect.
pub fn one_per_line(shop: Shop) -> Shop {
  soles =
    shop.soles.flat_map(sole => List.filled(Size(sole.quantity), Sole { ..sole, quantity: 1 }))
  Shop { ..shop, soles }
}

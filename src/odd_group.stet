// Finds a group whose pairs the relaxation overdraws, as when five soles make two and a half jobs.
//
// That takes an odd number of items that are all used up, by jobs that each take two of them or
// none. An item counts as many times as its supply. With a bit for whether each item is a member,
// those are linear equations modulo 2.
import ./ceiling { Group }
import ./packing { Item, allowance, ticket_and_soles }
import ./relaxation { Relaxation, Share }

const least_overdraft = 0.05

pub fn find(relaxed: Relaxation) -> Group? {
  claim never panics

  shares = relaxed.shares()
  var unused = relaxed.supplies.map(supply => F64(supply))
  for share in shares {
    for item in ticket_and_soles(share.job) { unused[item] -= share.amount }
  }

  var candidates = Candidates(relaxed.supplies)
  for item, amount in unused {
    if amount > 1e-3 { candidates.prefer_even([item]) }
  }

  for share in shares { candidates.prefer_even(ticket_and_soles(share.job)) }

  // The relaxation would dodge a group by switching to an option that's as good, or by leaving out
  // an item that's free. So choose one that closes those ways out too.
  for job in relaxed.options {
    if relaxed.gain(job) > -1e-6 { candidates.prefer_even(ticket_and_soles(job)) }
  }

  for item in 0..relaxed.item_count {
    if relaxed.prices[item] < 1e-6 { candidates.prefer_even([item]) }
  }

  for job in relaxed.options { candidates.prefer_even(ticket_and_soles(job)) }

  group = try candidates.odd_one()
  if overdraft(group, relaxed.supplies, shares) > least_overdraft { group } else { none }
}

// Returns none if no group is overdrawn by enough to matter.
pub fn most_overdrawn(groups: [Group], relaxed: Relaxation) -> Group? {
  shares = relaxed.shares()
  group = try groups.max_by(known => overdraft(known, relaxed.supplies, shares))
  if overdraft(group, relaxed.supplies, shares) > least_overdraft { group } else { none }
}

fn overdraft(group: Group, supplies: [Size], shares: [Share]) -> F64 {
  var total = -F64(group.pair_count(supplies))
  for share in shares { total += share.amount * F64(group.pairs_used_by(share.job)) }
  total
}

// Sets of items that meet the equations so far, as does any exclusive or of them. Each set has a
// bit, and a `Bits` picks out some of the sets.
type Bits = List<u64>

type Candidates {
  holding: List<Bits>,  // For each item, the sets that hold it.
  odd: Bits,            // The sets whose members' supplies add up to an odd number.
  scratch: Bits,
}
  claim @scratch.size == @odd.size and every sets in @holding { sets.size == @odd.size }

// Starts with a set for each item by itself. The allowance is in none, since the relaxation takes
// it that no job uses more than one of a group's pairs.
fn Candidates.new(supplies: [Size]) -> Candidates {
  no_sets = List.filled(supplies.size.ceil_div(64), u64(0))
  var holding = List.filled(supplies.size, no_sets), odd = copy no_sets
  for item, edit sets in holding {
    if item == allowance { continue }
    sets[item / 64] = u64(1) << (item % 64)
    if supplies[item] % 2 == 1 { flip(edit odd, sets) }
  }

  Candidates { holding, odd, scratch: no_sets }
}

// Keeps only the sets that hold an even number of these items, unless that leaves no odd set.
fn Candidates.prefer_even(edit self, items: [Item]) {
  @scratch.fill(0)
  for item in items { flip(edit @scratch, @holding[item]) }
  if @scratch == @odd { return }

  // One of the sets that fail is merged into each of the others, which mends them, and is dropped.
  dropped = first_bit(@scratch) else return
  for edit sets in @holding {
    if has_bit(sets, dropped) { flip(edit sets, @scratch) }
  }

  if has_bit(@odd, dropped) { flip(edit @odd, @scratch) }
}

fn Candidates.odd_one(self) -> Group? {
  chosen = try first_bit(@odd)
  Group { marks: @holding.map(sets => u32(Int(has_bit(sets, chosen)))) }
}

fn flip(edit bits: [u64], others: [u64]) {
  for at, word in others { bits[at] ^= word }
}

fn has_bit(bits: [u64], at: Size) -> Bool { ((bits[at / 64] >> (at % 64)) & 1) == 1 }

fn first_bit(bits: [u64]) -> Size? {
  at = try bits.find_where(word => word != 0)
  64 * at + Int(bits[at].trailing_zeros())
}

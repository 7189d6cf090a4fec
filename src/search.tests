// Real shops are nearly always settled without a split, so these tests make up knottier options.
import random
import ./ceiling { Prices }
import ./packing { Split, rank }
import ./samples { singles, stocked }

fn random_options(seed: u64) -> List<Job> {
  var rng = random.new(seed), options = List<Job>()
  for _ in 0..45 {
    a = rng.below(16)
    b = rng.below(16)
    if a != b {
      options.push_unique(Job { ticket: rng.below(8), left: min(a, b), right: max(a, b) })
    }
  }

  options.sorted_by(rank)
}

// Tries the first option both in the plan and out of it.
fn most_by_trying(options: [Job]) -> Int {
  first = options.first() else return 0
  soles = [first.left, first.right]
  beside = options.filter(
    job => job.ticket != first.ticket and not soles.has(job.left) and not soles.has(job.right)
  )
  max(1 + most_by_trying(beside), most_by_trying(options[1..]))
}

test "the search agrees with trying everything" (seed: u64) {
  options = random_options(seed)
  expect largest_plan(singles, options, advice.study).size == most_by_trying(options)
}

test "the search splits where no prices show that a plan is the best" {
  set_time_limit(120s)
  var split_count = 0
  for seed in 0..1500 {
    options = random_options(u64(seed))
    tips = advice.study(singles, options, 0, [])
    if tips.prices.ceiling(singles, options) == tips.wanted.size { continue }
    split_count += 1
    expect largest_plan(singles, options, advice.study).size == most_by_trying(options)
  }

  expect split_count > 0
}

// Few items, so that options often clash or repeat, and made-up advice is often about them.
type Place = Int where 0 <= it <= 6
type FewOptions = List<(Place, Place, Place)> where it.size <= 9

fn as_options(drawn: FewOptions) -> List<Job> {
  drawn
    .map(((ticket, left, right)) => Job { ticket, left, right })
    .filter(job => job.left != job.right)
}

const no_advice = Advice { wanted: [], prices: Prices { items: [] }, split: none }

test "the search needs no advice" (drawn: FewOptions) {
  options = as_options(drawn)
  expect largest_plan(singles, options, (_, _, _, _) => no_advice).size == most_by_trying(options)
}

test "a split that leaves every option in one half isn't followed" {
  options = as_options([(0, 0, 1), (1, 0, 2), (2, 1, 3)])
  split = Split { item: each(0..9), pivot: each(options) }
  expect largest_plan(singles, options, (_, _, _, _) => Advice { ..no_advice, split }).size == 2
}

test "nonsense for advice doesn't cost a job" (drawn: FewOptions, nonsense: Advice) {
  options = as_options(drawn)
  expect largest_plan(singles, options, (_, _, _, _) => nonsense).size == most_by_trying(options)
}

// Tries the first option both in the plan and out of it, with a count of each sole that's left.
fn most_from(quantities: [Int], options: [Job]) -> Int {
  first = options.first() else return 0
  without = most_from(quantities, options[1..])
  var rest = copy quantities
  rest[first.left] -= 1
  rest[first.right] -= 1
  if rest.any(quantity => quantity < 0) { return without }
  max(without, 1 + most_from(rest, options.filter(job => job.ticket != first.ticket)))
}

type Few = Int where 0 <= it <= 3

test "with several of a sole, the search finds the most jobs on good advice, bad or none" (
  drawn: FewOptions,
  quantities: [Few; 7],
  nonsense: Advice,
) {
  options = drawn.map(((ticket, left, right)) => Job { ticket, left, right })
  supplies = stocked(quantities.map(quantity => Size(quantity)))
  most = most_from(quantities.map(quantity => Int(quantity)), options)
  expect largest_plan(supplies, options, advice.study).size == most
  expect largest_plan(supplies, options, (_, _, _, _) => no_advice).size == most
  expect largest_plan(supplies, options, (_, _, _, _) => nonsense).size == most
}

test "two of a sole go to two jobs out of three, whatever split is suggested" {
  options = as_options([(0, 0, 1), (1, 0, 2), (2, 0, 3)])
  tips = Advice {
    ..no_advice,
    wanted: options,
    split: Split { item: each(0..9), pivot: each(options) },
  }

  expect largest_plan(stocked([2, 1, 1, 1]), options, (_, _, _, _) => tips).size == 2
}

test "a plan has no more substitutes than are allowed, on good advice or none" {
  options =
    List.filled_by(4, ticket => Job { ticket, left: 0, right: 0, is_substitute: ticket < 3 })
  allowed = each(0..4)
  supplies = stocked([8], substitutes: allowed)
  expect largest_plan(supplies, options, advice.study).size == allowed + 1
  expect largest_plan(supplies, options, (_, _, _, _) => no_advice).size == allowed + 1
}

test "poor advice doesn't cost a substitute" (
  drawn: FewOptions,
  quantities: [Few; 7],
  nonsense: Advice,
) {
  options =
    drawn.map(((ticket, left, right)) => Job { ticket, left, right, is_substitute: left < 3 })
  supplies = stocked(quantities.map(quantity => Size(quantity)), substitutes: options.size)
  fewest = count_substitutes(best_plan(supplies, options, advice.study))
  expect count_substitutes(best_plan(supplies, options, (_, _, _, _) => no_advice)) == fewest
  expect count_substitutes(best_plan(supplies, options, (_, _, _, _) => nonsense)) == fewest
}

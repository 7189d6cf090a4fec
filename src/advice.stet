// Guesses that guide the search, which checks each one before it relies on it.
import ./ceiling { Prices }
import ./packing { Split, item_count, items_of }
import ./shop { Job }

pub data Advice {
  wanted: List<Job>,  // The jobs to try, with the most promising first.
  prices: Prices,
  split: Split?,  // This is none if no two options clash.
}

pub fn study(options: [Job]) -> Advice {
  Advice { wanted: options, prices: ticket_prices(options), split: first_clash(options) }
}

// These prices show that there can't be more jobs than tickets.
fn ticket_prices(options: [Job]) -> Prices {
  var items = List.filled(item_count(options), u32(0))
  for job in options { items[items_of(job)[0]] = 1 }
  Prices { items }
}

fn first_clash(options: [Job]) -> Split? {
  var is_taken = List.filled(item_count(options), false)
  for job in options {
    for item in items_of(job) {
      if is_taken[item] { return Split { item, pivot: job } }
      is_taken[item] = true
    }
  }

  none
}

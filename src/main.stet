// solematch TICKETS SOLES --margin MM
import cli
import io
import system
import ./input
import ./lines { Mistake }
import ./plan
import ./report
import ./rows { Contents }
import ./shop { Margin, Shop }

// Matches repair tickets to soles in stock, so as to finish the most jobs.
//
// Both files are CSV with a header line, and every size is in millimeters. Every row is one line.
// A column that isn't described here is ignored, and named on standard error unless it's blank.
//
// TICKETS may also have a material column, a thickness column, or both, which say what a customer
// accepts. A material is one name, or several with the best first, as in leather|rubber. A
// thickness is one size, as in 5, or a range that includes both ends, as in 4 to 6. A blank cell
// accepts anything.
//
// TICKETS may also have a rush column: yes for a rush ticket, and no or blank for an ordinary one.
// As many rush tickets are finished as can be, without losing a job or adding a substitute (a
// material other than a customer's first choice).
//
// SOLES may also have a quantity column, which says how many single soles (not pairs) each line
// has: a whole number, 0 or more. Without it, each line is one sole.
data Options {
  tickets: cli.File,  // has the columns id, left_length, left_width, right_length, right_width
  soles: cli.File,    // has the columns id, length, width, material, thickness
  margin: Margin,     // the spare edge that a sole needs on every side of the shoe
}

Options is cli.Cli {
  tickets as "TICKETS", soles as "SOLES", margin as "-m --margin MM"
}

type BadFile { message: Text }

fn load<T: Owned>(
  file: cli.File,
  read: fn(Str) -> Contents<T> fails Mistake,
  edit warnings: List<Text>,
) -> List<T> {
  text = io.read_text(file.path()) catch e { fail BadFile { message: e.unquoted() } }
  contents = read(text) catch mistake {
    fail BadFile { message: "{file.path()}, line {mistake.line}: {mistake.message}" }
  }

  if not contents.ignored_columns.is_empty() {
    warnings.push("{file.path()}: ignored columns: {contents.ignored_columns.join(", ")}")
  }

  take contents.rows
}

fn load_shop(options: Options, edit warnings: List<Text>) -> Shop {
  var tickets = load(options.tickets, input.read_tickets, edit warnings)
  stock = load(options.soles, input.read_stock, edit warnings)
  input.spell_like_stock(edit tickets, stock)
  Shop { tickets, stock, margin: options.margin }
}

fn main() -> u8 {
  // What's proved of `plan.make` holds of the plan that's reported, for the shop that was read.
  claim before report.write(reported_shop, reported_plan) {
    load_shop returned reported_shop and plan.make(reported_shop) returned reported_plan
  }

  options = cli.read<Options>("solematch") catch e { return cli.report(e) }
  var warnings = List<Text>()
  shop = load_shop(options, edit warnings) catch bad {
    return io.report(2, "solematch: {system.unquoted_line(bad.message)}")
  }

  text = report.write(shop, plan.make(shop))

  // These come first, since a reader such as `head` may end the program in the middle of the plan.
  for warning in warnings { Log.line("solematch: {system.unquoted_line(warning)}") }
  io.with_stdout(print => print(text)) catch e {
    return io.report(3, "solematch: the plan was cut short: {e}")
  }

  0
}

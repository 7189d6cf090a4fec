// The first mistake in a file is pointed out, and no plan is printed. A mistake that belongs to one
// subject, such as a bad quantity, is tested in the file for that subject.
import random
import server/scenarios { run_command, write_file }
import ../command { expect_refused, refusal, sample_soles, with_tool }
import ../drawn { Sheet, draw_shop, sole_sheet, ticket_sheet }
import ../files { complaint, sole_header, unclosed_quote }

// ## Bad files and bad rows

test "a bad file is named, and no plan is printed" with scenarios {
  with_tool(() => {
    write_file("bad", sole_header + "S1,300,110,rubber,0\n")
    expect run_command("tickets bad -m 3") == refusal("bad, line 2: thickness: must be more than 0")
    write_file("latin", concat([sole_header, "S1,300,110,cr", [0xea], "pe,4\n"]))
    expect run_command("tickets latin -m 3") == refusal("latin: it isn't UTF-8 text")
    expect run_command("tickets lost -m 3") == refusal("lost: no such file or folder")
    expect run_command("soles tickets -m 3") == refusal(
      "soles, line 1: the header lacks left_length, left_width, right_length, right_width"
    )
  })
}

const not_a_number = "must be a number with at most 3 decimal places"
const wrong_size = "a row has a different number of cells than the header"

table BadRow    | row: Str                     | complaint: Text {
  zero          | "S1,0,110,rubber,4"          | "2: length: must be more than 0"
  negative      | "S1,300,-1,rubber,4"         | "2: width: must be more than 0"
  unit          | "S1,300,110,rubber,4mm"      | "2: thickness: {not_a_number}"
  too_fine      | "S1,300.0001,110,rubber,4"   | "2: length: {not_a_number}"
  too_large     | "S1,10000000000000000,1,a,4" | "2: length: {not_a_number}"
  no_number     | "S1,,110,rubber,4"           | "2: length: is empty, but {not_a_number}"
  no_id         | " ,300,110,rubber,4"         | "2: id: can't be blank"
  no_material   | "S1,300,110,,4"              | "2: material: can't be blank"
  short         | "S1,300,110,rubber"          | "2: {wrong_size}"
  decimal_comma | "S1,300,110,rubber,4,5"      | "2: {wrong_size}"
  open_quote    | "S1,300,110,\"rubber,4"      | "2: {unclosed_quote}"
}

test "a bad row is refused, with its line and the reason" {
  bad = each(BadRow.all)
  expect complaint(sole_header + bad.row) == bad.complaint
}

test "an open quote doesn't hide an earlier mistake" {
  expect complaint(sole_header + "S1,0,110,rubber,4\n\"") == "2: length: must be more than 0"
}

// ## Damage and slips anywhere

test "any damage to a file is read or refused, without a panic" (position: u8, byte: Ascii) {
  var bytes = copy (sole_header + "S1,300,110.5,\"rubber\",4\nS2,1,1,a,1\n").bytes
  bytes[Int(position) % bytes.size] = byte
  _ = complaint(bytes.utf8_lossy())
}

const size_slips: List<Text> = ["", "0", "-270", "27O", "270,5", "270 mm", "270.0001"]

// Puts each slip in each column of one row in turn, and then gives that row an earlier one's id.
fn expect_slips_refused(edit rng: random.Rng, name: Str, sheet: Sheet) {
  if sheet.rows.is_empty() { return }
  row = rng.below(sheet.rows.size)
  for at, column in sheet.columns {
    for slip in if column == "id" or column == "material" { size_slips[..1] } else { size_slips } {
      var spoiled = copy sheet
      spoiled.rows[row][at] = slip
      expect_refused(name, spoiled.file(edit rng), "line {row + 2}: {column}: ")
    }
  }

  if row == 0 { return }
  earlier = rng.below(row)
  id = sheet.rows[earlier][0]
  var repeated = copy sheet
  repeated.rows[row][0] = id
  complaint = "line {row + 2}: the id {id} is already on line {earlier + 2}"
  expect_refused(name, repeated.file(edit rng), complaint)
}

test "a slip in any cell of either file is pointed out, and no plan is printed" (seed: u64)
    with scenarios {
  var rng = random.new(seed)
  sample = draw_shop(edit rng)
  tickets = ticket_sheet(edit rng, sample)
  soles = sole_sheet(edit rng, sample)
  with_tool(() => {
    expect_slips_refused(edit rng, "soles", soles)
    write_file("soles", sample_soles)
    expect_slips_refused(edit rng, "tickets", tickets)
  })
}

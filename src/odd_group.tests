import ./samples { singles, stocked }
import ./shop { Job }

// Any of the tickets can use any two of the soles.
fn any_pair(tickets: Size, soles: Size) -> List<Job> {
  var options = List<Job>()
  for ticket in 0..tickets {
    for right in 0..soles {
      for left in 0..right { options.push(Job { ticket, left, right }) }
    }
  }

  options
}

test "one group takes in all of an odd number of soles, and not just a few of them" {
  var relaxed = Relaxation(singles, any_pair(8, 11))
  expect (relaxed.value() - 5.5).abs() < 1e-3

  group = find(relaxed) else panic("eleven soles can't make five and a half pairs")
  expect group.pair_count(singles) == 5
  relaxed.add_group(group)
  expect (relaxed.value() - 5.0).abs() < 1e-3
}

test "whole jobs overdraw no group" { expect find(Relaxation(singles, any_pair(1, 2))) is none }

test "a known group is picked out only while it's overdrawn" {
  var relaxed = Relaxation(singles, any_pair(8, 11))
  group = find(relaxed) else panic("eleven soles can't make five and a half pairs")
  known: List<Group> = [Group { marks: [] }, group]
  expect most_overdrawn(known, relaxed) == group
  relaxed.add_group(group)
  expect most_overdrawn(known, relaxed) is none
}

test "one line of five soles is a group, and one of six isn't" {
  options = List.filled_by(4, ticket => Job { ticket, left: 0, right: 0 })
  expect find(Relaxation(stocked([6]), options)) is none

  var relaxed = Relaxation(stocked([5]), options)
  group = find(relaxed) else panic("five soles can't make two and a half pairs")
  relaxed.add_group(group)
  expect (relaxed.value() - 2.0).abs() < 1e-3
}

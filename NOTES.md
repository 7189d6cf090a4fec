# Notes

## Open questions about the spec

None.

## Rules that must always hold

1. Both shoes of a job get the full trimming margin, all the way around.
2. The two soles of a job match in material and thickness.
3. No line of stock is promised more often than its quantity, and no ticket is served twice.
4. No valid plan finishes more jobs than the one I'm given, with every sole of every line counted,
   and none that finishes as many has fewer substitutes.
5. The order of the lines in my files doesn't change the plan.
6. Every ticket is either a job or left over, and the reason that I'm given is true.
7. A mistake in a file is pointed out, and never planned around.
8. No customer gets a material or thickness that their ticket doesn't accept.
9. Any one offer can be met without taking a sole from a job.
10. Of the plans that keep rule 4, none finishes more rush tickets than the one I'm given. Rush never
    costs a job or adds a substitute.
11. If no ticket is a rush ticket, the report is exactly as it was before there were rush tickets,
    except that invisible characters count in no heading, and no count has a thousands separator.
12. If a plan is printed, each line below the header, unless it's blank, was read as exactly one
    ticket or one line of stock, from its own cells.
13. If a plan is printed, every column with something in it was either used or named as ignored.

## Other rules

- Materials match whatever their capitals or the spaces around them, and print in lower case. Ids
  lose the spaces around them, but their capitals count.
- Between the words of a material, any run of spaces or tabs counts as one space.
- In a material, the Turkish capitals of i and ı count as other letters.
- Invisible characters don't count in an id or a material. Two ids in a file are a repeat if they
  differ only in those, in the kind or number of spaces between their words, in how an accent was
  typed, or in which control character they hold.
- Thicknesses match only if they're the same number, so 4 matches 4.0 and not 4.001.
- A size has to be more than 0. The margin may be 0, and has no default.
- A quantity is written like a size, so 1.000 is one and 1,000 is a mistake. No quantity is too
  large, but one with more than 18 digits should be written out in full, and not as 1e19.
- A line with quantity 0 is checked, and then the plan is the very same as without that line.
- The number of jobs, the choice of the least area and the reasons follow the same rules as if each
  sole had a line of its own. A tie may be broken another way than it would be then.
- A sole is never turned sideways, and is never cut into two.
- Tickets are listed by id, with shorter ids first, so T9 comes before T10.
- Only rush gives a ticket priority, and no rush ticket ranks above another. Which of two tied
  tickets is served is arbitrary, but the same each time.
- Rush decides who is served. It gives no first pick of materials or sizes, and no earlier place in
  a table.
- Invisible characters don't count in a rush cell, so one with nothing else is blank.
- Among the pairs that the other jobs leave for it, a job gets the earliest material on its list,
  and then the least area. The plan as a whole may not use the least area.
- A third choice counts as one substitute, just as a second does. So does a job whose first choice
  isn't in stock.
- A requested material is spelled as the stock spells it, or in lower case if it isn't in stock.
  Two names in a list are a repeat if they'd match. A material with `|` in its name can't be asked for.
- A range needs `to` in lower case, with space on both sides, so `4to6` and `4 TO 6` are mistakes.
- A request's cell is blank if it has only spaces or invisible characters.
- Offers are in the order of their materials' character codes, so é comes after z.
- A reason names up to five jobs that took a ticket's soles, and counts them if there are more.
  A job is named or counted once, however many soles it took.
- A header can't repeat a column's name, even one that's ignored. Blank headings may repeat.
- An ignored column is named without its invisible characters, and with its control characters as
  escapes. A heading or a cell with only spaces or invisible characters is blank. A cell on a line
  with quantity 0 is enough to get its column named.
- A lone quote anywhere on a line, such as an inch mark, counts as one that isn't closed. So does a
  quote that's still open at a CR with no LF after it, where many editors start a new line.
- A row whose cells are all blank is skipped, however many it has, and even if they're quoted.
- The first mistake in a file stops the run, and no plan is printed.

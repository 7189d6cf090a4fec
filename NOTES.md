# Notes

## Rules that must always hold

1. Both shoes of a job get the full trimming margin, all the way around.
2. The two soles of a job match in material and thickness, and its ticket accepts both of those.
3. No line of stock is promised more often than its quantity, and no ticket is served twice.
4. No valid plan beats the one I'm given, with every sole of every line counted. More jobs come
   first, then fewer substitutes, and then more rush tickets. So rush never costs a job or adds a
   substitute.
5. The order of the lines in my files doesn't change the plan.
6. Every ticket is either a job or left over, and the reason that I'm given is true.
7. Any one offer can be met without taking a sole from a job.
8. A mistake in a file is pointed out, and never planned around.
9. If a plan is printed, nothing in a file was lost. Each line below the header, unless it's blank,
   was read as exactly one ticket or one line of stock, from its own cells. Every column with
   something in it was either used or named as ignored.

## Other rules

### Files

- The first mistake in a file stops the run, and no plan is printed.
- A heading or a cell with only spaces or invisible characters is blank.
- A row whose cells are all blank is skipped, however many it has, and even if they're quoted.
- A lone quote anywhere on a line, such as an inch mark, counts as one that isn't closed. So does a
  quote that's still open at a CR with no LF after it, where many editors start a new line.
- Blank headings may repeat, but no other may, even if its column is ignored.
- An ignored column is named without its invisible characters, and with its control characters as
  escapes. A cell on a line with quantity 0 is enough to get its column named.

### Cells

- Invisible characters don't count in an id, a material, a request or a rush cell.
- Ids lose the spaces around them, but their capitals count. Two ids in a file are a repeat if they
  differ only in the kind or number of spaces between their words, in how an accent was typed, or in
  which control character they hold.
- Materials match whatever their capitals or the spaces around them, and any run of spaces or tabs
  between their words counts as one space. The Turkish capitals of i and ı count as other letters.
  Two names in a ticket's list are a repeat if they'd match.
- A material with `|` in its name can't be asked for.
- A size has to be more than 0. The margin may be 0, and has no default.
- Thicknesses match only if they're the same number, so 4 matches 4.0 and not 4.001.
- A range needs `to` in lower case, with space on both sides, so `4to6` and `4 TO 6` are mistakes.
- A quantity is written like a size, so 1.000 is one and 1,000 is a mistake. No quantity is too
  large, but one with more than 18 digits should be written out in full, and not as 1e19.

### The plan

- A sole is never turned sideways, and is never cut into two.
- The number of jobs, the choice of the least area and the reasons follow the same rules as if each
  sole had a line of its own, though a tie may be broken another way. A line with quantity 0 doesn't
  even change a tie.
- A third choice counts as one substitute, just as a second does. So does a job whose first choice
  isn't in stock.
- Only rush gives a ticket priority, and it only decides who is served. It gives no first pick of
  materials or sizes.
- Which of two tied tickets is served is arbitrary, but the same each time.

### The report

- Tickets are listed by id, rush or not, with shorter ids first, so T9 comes before T10.
- Materials print in lower case. A requested one is spelled as the stock spells it, if it's in stock.
- Offers are in the order of their materials' character codes, so é comes after z.
- A reason names up to five jobs that took a ticket's soles, and counts them if there are more.

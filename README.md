# Sole Blank Matcher

Matches shoe repair tickets to the soles in stock, so that a cobbler finishes as many jobs as
possible, with soles that the customers accept. It prints which two soles go to each job, and why any
ticket is left over.

Build it with `stet release -o out/solematch`, and try it on the sample files:

    $ out/solematch sample/tickets.csv sample/soles.csv --margin 3
    3 of 6 tickets can be finished with a 3 mm margin.

    Job  Left sole       Right sole      Material  Thickness
    T1   S3 (255 x 95)   S4 (260 x 98)   leather   5 mm
    T3   S5 (276 x 102)  S6 (270 x 100)  crepe     6 mm
    T4   S1 (300 x 112)  S2 (300 x 112)  rubber    4 mm

    Left over  Why
    T2         each pair that fits has a sole that went to T4
    T5         no sole leaves the margin on the left shoe (310 x 112)
    T6         a sole fits each shoe, but no two of one material and thickness fit both

The margin is the spare edge on every side, so with `--margin 3` a 270 x 95 shoe needs a sole of at
least 276 x 101. No count in the report has a thousands separator.

## The files

Both are CSV, with a header line. Sizes are in millimeters, with up to three decimal places.

| File | One line for each | Columns |
|-|-|-|
| Tickets | pair of shoes | `id`, `left_length`, `left_width`, `right_length`, `right_width`, and any of `material`, `thickness` and `rush` if you like |
| Soles | sole, or box of identical soles | `id`, `length`, `width`, `material`, `thickness`, and `quantity` if you like |

An id can't repeat within a file. The columns can come in any order. Capitals, invisible characters
and the spaces around a heading don't count, so two headings that differ only in those are a repeat,
which is a mistake.

**Any other column is ignored, and named.** Nothing is guessed from a heading that's nearly right.
Whenever a plan is printed, standard error first gets a line for each file that has such columns:

    solematch: tickets.csv: ignored columns: customer, rush?, column 8

One with a blank heading is named by its position, counting from 1, and one whose cells are all blank
is left out. The report and the exit code don't change.

**Every row is one line.** A quote that isn't closed on the line where it opens is a mistake, in any
column, in the header and in a blank row. So a ditto mark (`"`) is refused, and so is a note of several
lines. Within a line, a quoted cell may hold commas and doubled quotes, as in `"Lee, Ann"`.

### Requests

A ticket's `material` and `thickness` say what its customer accepts. A blank cell accepts anything.

    id,left_length,left_width,right_length,right_width,material,thickness
    T1,250,90,250,90,leather|rubber,4 to 6
    T2,250,90,250,90,,5

- `material` is one name, or several with `|` between them, best first. Names match as the stock's
  do, and needn't be in stock. An empty or repeated name in a list is a mistake in the file.
- `thickness` is one size, or a range that includes both ends. A backward range, or any other form
  such as `4-6`, is a mistake in the file.

A job is a *substitute* if its material is on its ticket's list, but not first. It prints as
`rubber (instead of leather)`. The plan finishes the most jobs, and of all plans that do, it has the
fewest substitutes. Then, among the pairs that the other jobs leave for it, each job gets the earliest
material on its list, and after that the least area.

If some matching pair in stock fits a left-over ticket that asks for something, its reason is like
one of these:

    no pair that fits is leather or cork, 4 to 6 mm
    each pair that fits as asked has a sole that went to T1

It ends like `; could offer crepe 6 mm, rubber 4 mm` if the plan leaves such pairs on the shelf, and
they fit. An offer promises nothing, so two tickets may show the same one.

### Rush tickets

In the `rush` column, `yes` marks a rush ticket, and `no` or a blank cell an ordinary one. Capitals and
the spaces around the word don't count. Anything else is a mistake in the file.

    id,left_length,left_width,right_length,right_width,rush
    T1,250,90,250,90,
    T2,250,90,250,90,yes

When there aren't enough soles to go around, rush tickets go first, and ordinary ones wait in their
place, even if that moves other jobs to other soles. No rush ticket ranks above another. In the first
column of either table, one prints as `T2 (rush)`. A reason names jobs by their ids alone.

So a ticket's id can't end in `(rush)`, with or without a `rush` column. That's a mistake in the file,
whatever its capitals, its invisible characters or the spaces around the id. A sole's id may.

**Rush never costs a job or adds a substitute.** Of the plans with the most jobs, and then the fewest
substitutes, you get one with the most rush tickets. So a rush ticket still waits if serving it would
turn two ordinary ones away, or if it could only have its second choice while an ordinary one has
those soles as its first.

### Quantities

A line with quantity 6 is six identical single soles (not pairs) that share the line's id. They may
go to different jobs, and a job that takes two of them shows the id in both columns. Without the
column, each line is one sole.

    id,length,width,material,thickness,quantity
    A,260,100,rubber,4,0
    C,300,110,leather,5,6

- A quantity is a whole number, 0 or more, and 2.0 counts as 2. A blank, a negative number, a
  fraction or a word is a mistake in the file.
- A line with quantity 0 is not in stock. It's still checked for mistakes, and its id can't repeat.
- Only the heading `quantity` counts, in capitals or not, and only in the soles file. Others, such
  as `qty`, are ignored and named, and each line is then one sole.

Use `quantity` for identical soles, as it's faster than a line for each. One shop with 80 tickets and
150 soles took 30 seconds with a line for each sole, and 0.15 with quantities.

### Limits

None of these gets a warning.

- Only `|` separates materials. `leather, rubber` and `leather/rubber` are each one name.
- `any` is just a name. To accept any material, leave the cell blank.
- Characters that merely look alike differ, so two kinds of hyphen make two ids or two materials.
- `""` is a blank cell, and not a ditto mark.
- A file that was cut short may go unnoticed. A last width of `90` that was cut to `9` is read as 9.

## Exit codes

| Code | Meaning |
|-|-|
| 0 | The plan was printed, even if tickets are left over. |
| 2 | There's a mistake in a file or on the command line, or a file can't be read. |
| 3 | The plan couldn't be written out, as on a full disk. |
| 141 | The program that was reading the plan went away, as `head` may. Nothing more is printed. |

## What's proved

For any tickets, soles and margin, the plan keeps these rules, which cover quantities, requests and
rush tickets too. A *valid* plan is any that keeps the first three.

- Both shoes of each job get the full margin, and its two soles match in material and thickness.
- No job has a material or thickness that its ticket doesn't accept. A job is marked as a substitute
  just when its material is on the ticket's list, but not first.
- No line of stock is promised more often than its quantity, so no sole is promised twice. No ticket
  is served twice.
- No valid plan finishes more jobs, with every sole of every line counted. So the order of the
  tickets can't change how many are finished.
- No valid plan that finishes as many jobs has fewer substitutes.
- No valid plan with as many jobs and as few substitutes finishes more rush tickets. A rush ticket
  may still wait behind an ordinary one, if serving it would cost a job or add a substitute.
- Each ticket is either a job or left over, once, and the reason for leaving it over is true.
- If a reason blames other jobs, it blames each job that took a sole from a pair that the ticket
  could have had, once, and no other job.
- Any one offer can be met with a matching pair that fits, without taking a sole from a job. Every
  material and thickness that could be offered is listed, once, by material and then thinnest first.
- Among the pairs that the other jobs leave for it, each job has the earliest material on its list,
  and then the least area. The plan as a whole may not use the least area.
- Working out the plan always ends, though it may take long. It can only crash by running out of
  memory or stack.

**Reading the files and printing the report are only tested.** The rules are proved for the tickets
and soles as they were read. So if a `quantity`, `material`, `thickness` or `rush` column is ignored
because its heading isn't recognized, the plan takes no account of it. Look for it on standard error.

The rules are stated in src/plan.stet, in terms from src/shop.stet, src/leftover.stet and
src/thrift.stet. src/main.stet proves that this plan is the one that's handed to the report.

## What's only tested

- Reading the files, refusing mistakes in them, refusing a repeated id, and telling which spellings
  are one material. On drawn shops, each of several slips is tried in every column of both files,
  and two stray quotes at every pair of cells.
- That each line is one row, read from its own cells. Drawn files get ditto marks in up to four
  columns, short rows, and a line break in each cell.
- That invisible characters count nowhere in a header.
- That every column with something in it is either used or named as ignored.
- Reading a quantity, refusing a bad one, and leaving out a line that has none.
- Reading a request, refusing a bad one, and matching its names to the stock's spellings.
- Reading the `rush` column, refusing a bad cell, and that a column with no `yes` gives the same report
  as no column.
- Refusing a ticket's id that ends in `(rush)`, so that only a rush ticket prints like one.
- That quantities come to the same as a line for each sole. The proved rules count each line's
  soles, and drawn shops are checked against the rules for single soles (src/audit.tests and
  test/boxed_shop.py).
- Putting the plan into words. On drawn shops, every printed id, size, material, thickness, substitute,
  rush mark, reason and offer is compared with the files by code that calls none of the program's
  functions (src/audit.tests). test/busy_shop.py checks plans for up to 100 tickets and 300 soles.
- That the very same plan is printed, whatever order the lines are in.
- The exit codes, that reading and printing don't crash, and that busy or tight shops finish in good
  time, as do those with large quantities, requests (test/choosy_shop.py) or rush tickets
  (test/rush_shop.py).

Any index or sum in reading and printing that isn't proved safe is checked at run time. A failed
check stops the program with 101, as does output from `--help` that can't be written.

## How it searches, and how fast

It's an exact branch-and-bound search (src/search.stet). A linear program suggests a plan, along
with prices that show that none is larger, and proved code checks both. If they don't settle it,
the search divides the options in two, by itself if no useful split is suggested. A poor suggestion
can cost time, memory and stack, but never a job. If the plan has substitutes, the search runs again
with limits on them, and bisects for the lowest limit that still finishes as many jobs. If a rush
ticket then waits while an ordinary one is served, it bisects again, for the most ordinary tickets
that can wait (src/rush.stet).

Most shops with up to 50 tickets and 100 soles take under a second. The hard ones have barely enough
stock, in several materials. Of 2,000 such shops with 50 tickets, one in a hundred took over 4
seconds, and the slowest about a minute. Of 400 with 80 tickets, at least two took more than a
minute and a half. Nothing bounds the time, and nothing is printed until the plan is known.
After a change to the search, run slow/tight_shops.py.

Those shops had no requests. With requests, of 45,000 shops with 40 tickets and 30 lines of up to 10
soles, the slowest took 0.2 seconds. The extra searches do slow the hard shops: of 200 with 40 tickets
and 80 lines of one sole that barely fits, 12 took over a second, and the slowest 19 seconds. Eight
shops with 1,000 tickets and 30 lines took from 2 to 15 seconds.

With ten rush tickets among 40, and 30 lines of up to 10 soles, the slowest of 20,000 shops took 0.2
seconds. Rush adds searches too: eight shops with 1,000 tickets, 250 of them rush, took up to 31
seconds, and up to 12 without rush.

Memory grows with the number of matching pairs of lines: 40 tickets and 1,000 lines that all match
and all fit took 1.5 GB.

The search counts a line's soles, and never lists them, so a million cost no more than a thousand.
With either on each of 30 lines (five sizes in six materials), 40 tickets took 0.01 seconds, and
1,000 tickets took 0.3 seconds and 66 MB. Of 4,000 shops with 50 tickets and barely enough stock, in
quantities of up to 10, the slowest took under a second.

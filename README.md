# Sole Blank Matcher

This command helps a cobbler decide which replacement soles to use for which repairs. You give it a
file of repair tickets and a file of the soles in stock. It finishes as many jobs as the stock
allows, with soles that the customers accept, and prints which two soles go to each job and why any
ticket is left over.

## Running it

Build the program, and then run it on the two sample files, from the top of this project:

    $ stet release -o out/solematch

    $ cat sample/tickets.csv
    id,left_length,left_width,right_length,right_width
    T1,245,88,245,88
    T2,288,104,290,105
    T3,270,96,262,94
    T4,286,102,286,102
    T5,310,112,304,110
    T6,296,108,296,108

    $ cat sample/soles.csv
    id,length,width,material,thickness
    S1,300,112,rubber,4
    S2,300,112,rubber,4
    S3,255,95,leather,5
    S4,260,98,leather,5
    S5,276,102,crepe,6
    S6,270,100,crepe,6
    S7,312,118,rubber,6
    S8,305,115,leather,3.5

    $ out/solematch sample/tickets.csv sample/soles.csv --margin 3
    3 of 6 tickets can be finished with a 3 mm margin.

    Job  Left sole       Right sole      Material  Thickness
    T1   S3 (255 x 95)   S4 (260 x 98)   leather   5 mm
    T3   S5 (276 x 102)  S6 (270 x 100)  crepe     6 mm
    T4   S1 (300 x 112)  S2 (300 x 112)  rubber    4 mm

    Left over  Why
    T2         each pair that fits has a sole that went to T4
    T5         no sole leaves the margin on the left shoe (310 x 112)
    T6         a sole fits each shoe, but no two of one material and thickness fit both

A job needs two soles of the same material and thickness, each large enough to leave the margin
around its shoe. The margin is the spare edge for trimming, on every side, so with `--margin 3` a
270 x 95 shoe needs a sole of at least 276 x 101. No count in the report has a thousands separator.

## The files

Both files are CSV, with a header line. Sizes are in millimeters, with up to three decimal places.

| File | One line for each | Columns |
|-|-|-|
| Tickets | pair of shoes | `id`, `left_length`, `left_width`, `right_length`, `right_width`, and any of `material`, `thickness` and `rush` if you like |
| Soles | sole, or box of identical soles | `id`, `length`, `width`, `material`, `thickness`, and `quantity` if you like |

An id can't repeat within a file. The columns can come in any order. Capitals, invisible characters
and the spaces around a heading don't count, so two headings that differ only in those are a repeat,
which is a mistake.

**Any other column is ignored, and named.** Nothing is guessed from a heading that's nearly right.
Whenever a plan is printed, standard error first gets a line for each file that has such columns:

    solematch: tickets.csv: ignored columns: customer, rush?, column 8

One with a blank heading is named by its position, counting from 1, and one whose cells are all blank
is left out. The report and the exit code don't change.

**Every row is one line.** A quote that isn't closed on the line where it opens is a mistake, in any
column, in the header and in a blank row. So a ditto mark (`"`) is refused, and so is a note of several
lines. Within a line, a quoted cell may hold commas and doubled quotes, as in `"Lee, Ann"`.

### Requests

A ticket's `material` and `thickness` say what its customer accepts. A blank cell accepts anything.

    id,left_length,left_width,right_length,right_width,material,thickness
    T1,250,90,250,90,leather|rubber,4 to 6
    T2,250,90,250,90,,5

- `material` is one name, or several with `|` between them, best first. Names match as the stock's
  do, and needn't be in stock. An empty or repeated name in a list is a mistake in the file.
- `thickness` is one size, or a range that includes both ends. A backward range, or any other form
  such as `4-6`, is a mistake in the file.

A job is a *substitute* if its material is on its ticket's list, but not first. It prints as
`rubber (instead of leather)`. The plan finishes the most jobs, and of all plans that do, it has the
fewest substitutes. Then, among the pairs that the other jobs leave for it, each job gets the earliest
material on its list, and after that the least area.

If some matching pair in stock fits a left-over ticket that asks for something, its reason is like
one of these:

    no pair that fits is leather or cork, 4 to 6 mm
    each pair that fits as asked has a sole that went to T1

It ends like `; could offer crepe 6 mm, rubber 4 mm` if the plan leaves such pairs on the shelf, and
they fit. An offer promises nothing, so two tickets may show the same one.

### Rush tickets

In the `rush` column, `yes` marks a rush ticket, and `no` or a blank cell an ordinary one. Capitals and
the spaces around the word don't count. Anything else is a mistake in the file.

    id,left_length,left_width,right_length,right_width,rush
    T1,250,90,250,90,
    T2,250,90,250,90,yes

When there aren't enough soles to go around, rush tickets go first, and ordinary ones wait in their
place, even if that moves other jobs to other soles. No rush ticket ranks above another. In the first
column of either table, one prints as `T2 (rush)`. A reason names jobs by their ids alone.

So a ticket's id can't end in `(rush)`, with or without a `rush` column. That's a mistake in the file,
whatever its capitals, its invisible characters or the spaces around the id. A sole's id may.

**Rush never costs a job or adds a substitute.** Of the plans with the most jobs, and then the fewest
substitutes, you get one with the most rush tickets. So a rush ticket still waits if serving it would
turn two ordinary ones away, or if it could only have its second choice while an ordinary one has
those soles as its first.

### Quantities

A line with quantity 6 is six identical single soles (not pairs) that share the line's id. They may
go to different jobs, and a job that takes two of them shows the id in both columns. Without the
column, each line is one sole.

    id,length,width,material,thickness,quantity
    A,260,100,rubber,4,0
    C,300,110,leather,5,6

- A quantity is a whole number, 0 or more, and 2.0 counts as 2. A blank, a negative number, a
  fraction or a word is a mistake in the file.
- A line with quantity 0 is not in stock. It's still checked for mistakes, and its id can't repeat.
- Only the heading `quantity` counts, in capitals or not, and only in the soles file. Others, such
  as `qty`, are ignored and named, and each line is then one sole.

### Limits

None of these gets a warning.

- Only `|` separates materials. `leather, rubber` and `leather/rubber` are each one name.
- `any` is just a name. To accept any material, leave the cell blank.
- Characters that merely look alike differ, so two kinds of hyphen make two ids or two materials.
- `""` is a blank cell, and not a ditto mark.
- A file that was cut short may go unnoticed. A last width of `90` that was cut to `9` is read as 9.

## Exit codes

| Code | Meaning |
|-|-|
| 0 | The plan was printed, even if tickets are left over. |
| 2 | There's a mistake in a file or on the command line, or a file can't be read. |
| 3 | The plan couldn't be written out, as on a full disk. |
| 101 | The program crashed, or the text of `--help` couldn't be written. |
| 141 | The program that was reading the plan went away, as `head` may. Nothing more is printed. |

## How long it takes

Most shops with up to 50 tickets and 100 soles take under a second. Requests and rush tickets add
some time, and a shop with 1,000 tickets can take half a minute. A quantity of a million costs no
more than one of a thousand.

**A tight shop can be slow.** The hard shops have barely enough stock, in several materials. With 50
tickets, one in a hundred of those took over 4 seconds, and the slowest took about a minute. With 80
tickets, some took more than a minute and a half. Nothing bounds the time, and nothing is printed
until the plan is known.

Memory grows with the number of matching pairs of lines. A shop with 40 tickets and 1,000 lines that
all match and all fit took 1.5 GB.

It helps to use `quantity` for identical soles. One shop with 80 tickets and 150 soles took 30
seconds with a line for each sole, and 0.15 seconds with quantities.

## What's proved

The compiler proves that the plan keeps these rules for any tickets, soles and margin. A *valid* plan
is any that keeps the first three.

- Both shoes of each job get the full margin, and its two soles match in material and thickness.
- No job has a material or thickness that its ticket doesn't accept. A job is marked as a substitute
  just when its material is on the ticket's list, but not first.
- No line of stock is promised more often than its quantity, so no sole is promised twice. No ticket
  is served twice.
- No valid plan finishes more jobs, with every sole of every line counted. So the order of the
  tickets can't change how many are finished.
- No valid plan that finishes as many jobs has fewer substitutes.
- No valid plan with as many jobs and as few substitutes finishes more rush tickets. A rush ticket
  may still wait behind an ordinary one, if serving it would cost a job or add a substitute.
- Each ticket is either a job or left over, once, and the reason for leaving it over is true.
- If a reason blames other jobs, it blames each job that took a sole from a pair that the ticket
  could have had, once, and no other job.
- Any one offer can be met with a matching pair that fits, without taking a sole from a job. Every
  material and thickness that could be offered is listed, once, by material and then thinnest first.
- Among the pairs that the other jobs leave for it, each job has the earliest material on its list,
  and then the least area. The plan as a whole may not use the least area.
- Working out the plan always ends, though it may take long. It can only crash by running out of
  memory or stack.

The rules are stated on `make` in src/plan.stet, in terms from src/shop.stet, src/leftover.stet and
src/thrift.stet. src/main.stet proves that this plan is the one that's handed to the report.

## What's only tested

**Reading the files and printing the report are only tested.** The rules above are proved for the
tickets and soles as they were read. So if a `quantity`, `material`, `thickness` or `rush` column is
ignored because its heading isn't recognized, the plan takes no account of it. Look for its name on
standard error.

- The tests of reading check that mistakes are refused, that no row or column is lost without a
  word, and that the right spellings count as one id or one material.
- The tests of printing draw shops at random, and compare every word of the report with the files.
- Other tests check that the order of the lines doesn't change the plan, and that a quantity comes
  to the same as a line for each sole.
- The exit codes and the speed are only tested too, as is that reading and printing don't crash.

## Working on it

The plan comes from an exact branch-and-bound search. A linear program suggests a plan, along with
prices that show that none is larger, and proved code checks both. So a poor suggestion can cost
time, memory and stack, but never a job. Further searches then find the fewest substitutes and the
most rush tickets.

| To change | Start in |
|-|-|
| How the files are read | src/input.stet, which uses rows.stet, lines.stet, cells.stet and names.stet |
| The rules of a plan | src/shop.stet and src/plan.stet |
| The search | src/search.stet, which takes its suggestions from advice.stet |
| The report | src/report.stet |
| The tests of one rule | src/rules, which has a file for each subject |
| The tests of the built program | The scripts in test/, which share shops.py, program.py and checks.py |

Check a change with `stet prove --thorough` and `stet test --thorough --scripts`. After a change to
the search, run slow/tight_shops.py as well.

The spec functions, src/model.tests and src/audit.tests look like copies of the code that they
check. Keep them separate from it, since one slip would otherwise change both.

# Reviews

## 2027-01-06, after rush tickets (007fbd1)

One bug, in reading the files. None in the planning. Every run here has `--margin 3`.

### Bug: a column is dropped without a word if its heading has an invisible character

Pasted text can bring one along. Here a zero-width space (U+200B) follows `quantity`:

    printf 'id,left_length,left_width,right_length,right_width\nT1,250,90,250,90\nT2,250,90,250,90\n' > t.csv
    printf 'id,length,width,material,thickness,quantity\342\200\213\n' > s.csv
    printf 'A,260,100,rubber,4,0\nB,260,100,rubber,4,0\nC,300,110,leather,5,6\n' >> s.csv
    tmp/main t.csv s.csv --margin 3

**Right answer:** both jobs from C, or else exit code 2 and a message about the heading. The cobbler
sees the heading `quantity`, and can't tell this file from a good one (NOTES.md, rules 3, 4 and 7).
The same character doesn't count in an id, a material or a rush cell, and after a required heading
it gets exit code 2.

**What it did:** exit code 0 and `1 of 2 tickets can be finished`. T1 is promised A and B, which
aren't in stock, and T2 is turned away.

The other optional columns go the same way, and U+200E and U+FEFF do as U+200B does. With
`R,260,100,rubber,4,2` as the only stock, and the character after the tickets' heading:

| Heading | Tickets | Right answer | What it did |
|-|-|-|-|
| `material` | T1 asks for `leather` | T1 is left over | T1 gets rubber |
| `thickness` | T1 asks for `6` | T1 is left over | T1 gets 4 mm |
| `rush` | T2 has `yes`, and T1 and T3 are blank | T2 is served | T1 is served, and T2 waits unmarked |

### For the owner to decide

README.md or NOTES.md allows each of these, but each could hurt. All were seen, with exit code 0.

1. **Should a rush ticket wait to save a substitute?** With one rubber pair, a rush ticket for
   `leather|rubber` loses it to an ordinary ticket, even one that asks for nothing. If it asks for
   `rubber` alone, it wins. So accepting more costs a paying customer their place, and the reason
   doesn't say so. The ticket's "rush tickets go first" can be read against this.
2. **Should a rush ticket wait so that two ordinary jobs are finished?** It does, as SPEC.md's "as many
   jobs" asks. This and the first are the open questions in NOTES.md.
3. **Should a heading that's nearly right get a warning?** `rush?`, `rush job` and `materials` are
   ignored, so a rush ticket waited, and a customer for leather got rubber.
4. **Should two ditto marks be refused even if the first row is a cell short?** Under a header that
   ends in `notes,rush`, the rows `T2,250,90,250,90,"` and `T3,250,90,250,90,",yes` are read as one.
   T3 is in neither table, and T2 gets its rush. Either slip by itself is refused.
5. **Should a request such as `leather, rubber`, `leather/rubber` or `any` get a warning?** Each is taken
   for one material. The first gives `no pair that fits is leather, rubber; could offer rubber 4 mm`.
6. **Should look-alikes be told apart?** Two `non-slip` soles with different hyphens make no pair, and
   the job is lost. An ordinary ticket with the id `T2 (rush)` prints just like a rush T2.

### What else was tried

- 10,000 small shops with requests, quantities and rush, against a separate exhaustive search. The
  counts of jobs, substitutes and rush jobs agreed, and the pairs, rush marks and offers were right.
  Shuffling the lines, and changing capitals and spaces, never changed a report.
- 217,000 shops of the ticket's size, with tight fits, odd quantities or many ties. None crashed, and
  the slowest took 0.6 seconds. Changing slow ones step by step to make them slower reached 1.3.
- 40,000 larger shops, with up to 100 tickets or 80 lines, and a quarter rush. The slowest took 10
  seconds, as it did without rush. Rush took one from 0.1 seconds to 4.6.
- The edge of the margin, huge sizes, odd quantities, ranges and rush cells, control characters, empty
  files, short rows, a repeated header, other line ends and encodings, swapped files, a link, pipes,
  the report as input, and a full disk.

### What's called proved

Each rule that README.md lists is backed by a claim on `plan.make`. But "The rule for rush tickets is
proved" could be taken to mean that they always go first, so it now says that jobs and substitutes
outrank them. The gap in reading and printing is now stated once, with what it means for a column
that isn't recognized.

## 2027-01-07, a second look at the same program (980a5f0)

One new bug, in reading the files. None in the planning. The bug above is still there, and its six
questions are still open. Every run here has `--margin 3`.

### Bug: ditto marks in three columns merge two rows, and a shoe gets a sole that's too small

One customer brings three pairs, and the cobbler types ditto marks for the name, phone and day. Those
columns are ignored, and, unlike in question 4 above, every row has all of its cells.

    cat > t.csv <<'END'
    id,customer,phone,due,left_length,left_width,right_length,right_width
    T1,Ann Lee,555-0101,Friday,250,90,250,90
    T2,",",",290,104,290,104
    T3,",",",250,90,250,90
    END
    printf 'id,length,width,material,thickness,quantity\nR,260,100,rubber,4,6\n' > s.csv
    tmp/main t.csv s.csv --margin 3

**Right answer:** exit code 2 and a message about the quote on line 3, which is what ditto marks in
one column get. Or else T1 and T3 are finished, and T2 is left over, since no sole fits it. No shoe may
go without its margin, no ticket may vanish, and no mistake may be planned around (SPEC.md, and
NOTES.md, rules 1, 6 and 7). NOTES.md's line on stray quotes covers only a cell with a whole row's
commas, but it doesn't lift those rules.

**What it did:** exit code 0, and no warning. T2's 290 x 104 shoes are promised 260 x 100 soles, and T3
is in neither table.

    2 of 2 tickets can be finished with a 3 mm margin.

    Job  Left sole      Right sole     Material  Thickness
    T1   R (260 x 100)  R (260 x 100)  rubber    4 mm
    T2   R (260 x 100)  R (260 x 100)  rubber    4 mm

A row is lost in each of these too, with exit code 0:

- The three columns come first. T2 vanishes.
- They come after the sizes, and before `rush`, where only T3 has `yes`. T3 vanishes, and T2 prints as
  `T2 (rush)`.
- One of the two rows has all three marks, and the other has only the middle one.
- The marks are in the soles file. Against three tickets of 250 x 90, this stock finishes two jobs and
  not three, as C is never seen:

      id,length,width,material,thickness,quantity,supplier,shelf,bought
      A,260,100,rubber,4,2,Vibram,top,May
      B,270,100,rubber,4,2,",","
      C,280,100,rubber,4,2,",","

With only one or two extra columns, no placing of marks over two or three rows lost a row. Nor did
ditto marks that were quoted, as a spreadsheet saves them.

### For the owner to decide

None of these breaks a written rule, but each could hurt. All were seen.

7. **Should a column that has cells but no heading get a warning?** If the header ends in a comma and a
   ticket ends in `,yes`, the ticket is an ordinary one, with exit code 0.
8. **Should `""` typed as a ditto mark be refused?** In CSV it's a blank cell. Under a rush ticket for
   `leather`, a ticket with `""` for `material` and `rush` was an ordinary one, and got rubber.
9. **Should a last line with no line end get a warning?** A file that was cut short inside its last
   number is planned as it stands. A width of `90` that was cut to `9` got a sole 50 mm wide.
10. **Should a true note be refused for looking like lost rows?** In a file of six columns, the two lines
    `Called Mon, Tue, Wed` and `sizes tried: 41, 42, 43, 44` in one well-quoted cell stop the run. The
    message is `a quote here isn't closed until a later row`, and there's no stray quote to find.
11. **Should README.md advise `quantity` for speed?** A shop with 80 tickets and 150 soles, each on its own
    line, took 30 seconds. The same soles as 43 lines with quantities took 0.15.

### What else was tried

- The three promises that a report stays exactly as it was, against builds from before rush, requests
  and quantities (2f8c83e, 08786b9 and c5f6ffe). On 5,000 shops, each report was the same to the byte.
  `stet release` and `stet build` agreed on them too.
- 10,000 pairs of files from another program's CSV writer, with notes made of quotes, commas, line
  breaks and invisible characters, in any column. Each gave the same report as without its notes.
- 3,600 letters and signs in a material, with the request and the stock in other capitals or with
  accents typed another way. All matched but the Turkish ı, as NOTES.md says.
- Shops with a few standard sizes, many identical tickets, odd quantities, requests and rush. Of 33,000
  of the ticket's size, the slowest took 0.2 seconds. Of 14,000 larger ones, with up to 200 tickets or
  300 lines, the slowest took 39. None crashed.
- The 1,000 shops of slow/tight_shops.py, with every fourth ticket rush. The slowest took 19 seconds.
- Line numbers after blank rows and cells of several lines, odd or repeated margins, a second
  byte-order mark, and ids such as `7` and `007`.

# Reviews

## 2027-01-06, after rush tickets (007fbd1)

One bug, in reading the files. None in the planning. Every run here has `--margin 3`.

### Bug: a column is dropped without a word if its heading has an invisible character

Pasted text can bring one along. Here a zero-width space (U+200B) follows `quantity`:

    printf 'id,left_length,left_width,right_length,right_width\nT1,250,90,250,90\nT2,250,90,250,90\n' > t.csv
    printf 'id,length,width,material,thickness,quantity\342\200\213\n' > s.csv
    printf 'A,260,100,rubber,4,0\nB,260,100,rubber,4,0\nC,300,110,leather,5,6\n' >> s.csv
    tmp/main t.csv s.csv --margin 3

**Right answer:** both jobs from C, or else exit code 2 and a message about the heading. The cobbler
sees the heading `quantity`, and can't tell this file from a good one (NOTES.md, rules 3, 4 and 7).
The same character doesn't count in an id, a material or a rush cell, and after a required heading
it gets exit code 2.

**What it did:** exit code 0 and `1 of 2 tickets can be finished`. T1 is promised A and B, which
aren't in stock, and T2 is turned away.

The other optional columns go the same way, and U+200E and U+FEFF do as U+200B does. With
`R,260,100,rubber,4,2` as the only stock, and the character after the tickets' heading:

| Heading | Tickets | Right answer | What it did |
|-|-|-|-|
| `material` | T1 asks for `leather` | T1 is left over | T1 gets rubber |
| `thickness` | T1 asks for `6` | T1 is left over | T1 gets 4 mm |
| `rush` | T2 has `yes`, and T1 and T3 are blank | T2 is served | T1 is served, and T2 waits unmarked |

### For the owner to decide

README.md or NOTES.md allows each of these, but each could hurt. All were seen, with exit code 0.

1. **Should a rush ticket wait to save a substitute?** With one rubber pair, a rush ticket for
   `leather|rubber` loses it to an ordinary ticket, even one that asks for nothing. If it asks for
   `rubber` alone, it wins. So accepting more costs a paying customer their place, and the reason
   doesn't say so. The ticket's "rush tickets go first" can be read against this.
2. **Should a rush ticket wait so that two ordinary jobs are finished?** It does, as SPEC.md's "as many
   jobs" asks. This and the first are the open questions in NOTES.md.
3. **Should a heading that's nearly right get a warning?** `rush?`, `rush job` and `materials` are
   ignored, so a rush ticket waited, and a customer for leather got rubber.
4. **Should two ditto marks be refused even if the first row is a cell short?** Under a header that
   ends in `notes,rush`, the rows `T2,250,90,250,90,"` and `T3,250,90,250,90,",yes` are read as one.
   T3 is in neither table, and T2 gets its rush. Either slip by itself is refused.
5. **Should a request such as `leather, rubber`, `leather/rubber` or `any` get a warning?** Each is taken
   for one material. The first gives `no pair that fits is leather, rubber; could offer rubber 4 mm`.
6. **Should look-alikes be told apart?** Two `non-slip` soles with different hyphens make no pair, and
   the job is lost. An ordinary ticket with the id `T2 (rush)` prints just like a rush T2.

### What else was tried

- 10,000 small shops with requests, quantities and rush, against a separate exhaustive search. The
  counts of jobs, substitutes and rush jobs agreed, and the pairs, rush marks and offers were right.
  Shuffling the lines, and changing capitals and spaces, never changed a report.
- 217,000 shops of the ticket's size, with tight fits, odd quantities or many ties. None crashed, and
  the slowest took 0.6 seconds. Changing slow ones step by step to make them slower reached 1.3.
- 40,000 larger shops, with up to 100 tickets or 80 lines, and a quarter rush. The slowest took 10
  seconds, as it did without rush. Rush took one from 0.1 seconds to 4.6.
- The edge of the margin, huge sizes, odd quantities, ranges and rush cells, control characters, empty
  files, short rows, a repeated header, other line ends and encodings, swapped files, a link, pipes,
  the report as input, and a full disk.

### What's called proved

Each rule that README.md lists is backed by a claim on `plan.make`. But "The rule for rush tickets is
proved" could be taken to mean that they always go first, so it now says that jobs and substitutes
outrank them. The gap in reading and printing is now stated once, with what it means for a column
that isn't recognized.

# Reviews

## 2027-01-08, of e64b8f6

One bug was found, which loses a pledge in two ways.

Tried on the built program, in a terminal and with `--statements`:

- Faulty appeals, odd amounts, times and names, a repeated heading row, and 5,000 generated lists
  with ditto marks.
- Typing ahead, pasting formulas and control codes, correcting and withdrawing, and long names at 80
  by 24.
- Files that are emptied, cut short or reached through a link, a list that's kept open, and a failed
  sync.
- Three volunteers adding 120 pledges, while a fourth made 25 corrections and another program added
  400 lines. None was lost or doubled.
- 200,000 pledges with 30 causes and 100 sponsors, each with a donor bonus and 500 listed people. The
  board took 8 s, a save 13 s and the statements 16 s, on a night far beyond a real one.

### Bug: two ditto marks hide a pledge, if one of the two lines has a typo

The appeal has the cause Roof, and Bank's one offer is `{ "percent": 100, "cap": 600 }`. The clock is
past all the pledges.

**The pledge vanishes with no warning.** Cy's time is mistyped:

```csv
time,donor,amount,cause,table
19:00,Ann,100,Roof,4
19:01,Bo,200,Roof,"
19.02,Cy,300,Roof,"
```

- Right: the list is refused, as it is when the lines have no typo, or Cy's row is marked to fix, as
  it is with `4` for the dittos. Either way, no papers are written. NOTES.md says that a list can't be
  read if ditto marks join lines that look like pledges, that every page says how many rows have a
  mistake, and that no pledge is lost (rule 7).
- Seen: the board has "$300 from 2 donors" and nothing to fix, and Cy isn't on the pledges page.
  `--statements` exits with 0 and bills Bank $300. Cy's $300 and its $300 match are in no paper.

The same happens with the time `1902`, the amount `3O` or the name `Reyes, Bo` without its quotes.
With just the four usual columns, it's the sound pledge that's lost. Under `time,donor,amount,cause`,
the lines `19:01,",200,Roof` and `19.02,",300,Roof` count as one gift of $300, with nothing to fix.

**A correction erases the sound pledge from the file.** Bo's amount has the letter O for its zeros:

```csv
time,donor,amount,cause
19:00,Ann,100,Roof
19:01,Bo,2OO,"
19:02,Cy,300,"
```

The pledges page has one row to fix, which is Bo's, and says only that `2OO` isn't an amount. Open it,
and replace the amount with 200 and the cause with Roof.

- Right: the list is refused, or Cy's line stays. A correction changes just its own row (README.md),
  and no pledge is lost (rule 7).
- Seen: it saves, Cy's line is gone from the file, and the board has "$300 from 2 donors". The only
  sign was that the Cause field held `19:02,Cy,300,`.

### For the owner to decide

Each of these was seen, and could hurt a user. The first is new, and README.md or NOTES.md names the
others.

1. **A listed person misses the match if their name is typed a little differently,** and nothing
   points it out. With `Sean O'Neil`, `José Ruiz`, `İpek Demir` and `Işık Yılmaz` listed, gifts from
   `Sean O’Neil`, `Jose Ruiz`, `ipek demir` and `IŞIK YILMAZ` drew $0. To a Turkish reader, the last
   two differ only in case. Should more spellings be one person, or near misses be shown?
2. **Two people with one name both draw a match that lists one of them,** so an employer is billed for
   a stranger's gift. "Limits" mentions only the count of donors and `donors.csv`.
3. **A statement for "1 listed person" shows that person's gifts and their times.** This is the open
   question in NOTES.md.
4. **A split amount can count as written.** Under `time,donor,cause,amount,table`, the row
   `19:05,Ann,Roof,2,500` went into the papers as $2, with no warning.
5. **A list that's reached through a symbolic link loses lines.** Another program had it open, a
   correction went ahead, and that program's next line was lost with no warning. Without the link,
   the correction was refused.
6. **A failed save that's tried again can double a pledge.** A sync failed after Bo's row was saved,
   someone changed its name to Bo Reyes, and Enter then added Bo again.
7. **When the clocks go back, the totals fall.** A pledge from 01:59 dropped out at 01:00, as "1 dated
   later".
8. **A sponsor's match can spend their cap before their bonus is reached.** With a cap of $600 and one
   matched gift of $600, the $400 bonus paid $0.

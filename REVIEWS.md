# Reviews

## 2027-01-08, of e64b8f6

One bug was found, which loses a pledge in two ways.

Tried on the built program, in a terminal and with `--statements`:

- Faulty appeals, odd amounts, times and names, a repeated heading row, and 5,000 generated lists
  with ditto marks.
- Typing ahead, pasting formulas and control codes, correcting and withdrawing, and long names at 80
  by 24.
- Files that are emptied, cut short or reached through a link, a list that's kept open, and a failed
  sync.
- Three volunteers adding 120 pledges, while a fourth made 25 corrections and another program added
  400 lines. None was lost or doubled.
- 200,000 pledges with 30 causes and 100 sponsors, each with a donor bonus and 500 listed people. The
  board took 8 s, a save 13 s and the statements 16 s, on a night far beyond a real one.

### Bug: two ditto marks hide a pledge, if one of the two lines has a typo

The appeal has the cause Roof, and Bank's one offer is `{ "percent": 100, "cap": 600 }`. The clock is
past all the pledges.

**The pledge vanishes with no warning.** Cy's time is mistyped:

```csv
time,donor,amount,cause,table
19:00,Ann,100,Roof,4
19:01,Bo,200,Roof,"
19.02,Cy,300,Roof,"
```

- Right: the list is refused, as it is when the lines have no typo, or Cy's row is marked to fix, as
  it is with `4` for the dittos. Either way, no papers are written. NOTES.md says that a list can't be
  read if ditto marks join lines that look like pledges, that every page says how many rows have a
  mistake, and that no pledge is lost (rule 7).
- Seen: the board has "$300 from 2 donors" and nothing to fix, and Cy isn't on the pledges page.
  `--statements` exits with 0 and bills Bank $300. Cy's $300 and its $300 match are in no paper.

The same happens with the time `1902`, the amount `3O` or the name `Reyes, Bo` without its quotes.
With just the four usual columns, it's the sound pledge that's lost. Under `time,donor,amount,cause`,
the lines `19:01,",200,Roof` and `19.02,",300,Roof` count as one gift of $300, with nothing to fix.

**A correction erases the sound pledge from the file.** Bo's amount has the letter O for its zeros:

```csv
time,donor,amount,cause
19:00,Ann,100,Roof
19:01,Bo,2OO,"
19:02,Cy,300,"
```

The pledges page has one row to fix, which is Bo's, and says only that `2OO` isn't an amount. Open it,
and replace the amount with 200 and the cause with Roof.

- Right: the list is refused, or Cy's line stays. A correction changes just its own row (README.md),
  and no pledge is lost (rule 7).
- Seen: it saves, Cy's line is gone from the file, and the board has "$300 from 2 donors". The only
  sign was that the Cause field held `19:02,Cy,300,`.

### For the owner to decide

Each of these was seen, and could hurt a user. The first is new, and README.md or NOTES.md names the
others.

1. **A listed person misses the match if their name is typed a little differently,** and nothing
   points it out. With `Sean O'Neil`, `José Ruiz`, `İpek Demir` and `Işık Yılmaz` listed, gifts from
   `Sean O’Neil`, `Jose Ruiz`, `ipek demir` and `IŞIK YILMAZ` drew $0. To a Turkish reader, the last
   two differ only in case. Should more spellings be one person, or near misses be shown?
2. **Two people with one name both draw a match that lists one of them,** so an employer is billed for
   a stranger's gift. "Limits" mentions only the count of donors and `donors.csv`.
3. **A statement for "1 listed person" shows that person's gifts and their times.** This is the open
   question in NOTES.md.
4. **A split amount can count as written.** Under `time,donor,cause,amount,table`, the row
   `19:05,Ann,Roof,2,500` went into the papers as $2, with no warning.
5. **A list that's reached through a symbolic link loses lines.** Another program had it open, a
   correction went ahead, and that program's next line was lost with no warning. Without the link,
   the correction was refused.
6. **A failed save that's tried again can double a pledge.** A sync failed after Bo's row was saved,
   someone changed its name to Bo Reyes, and Enter then added Bo again.
7. **When the clocks go back, the totals fall.** A pledge from 01:59 dropped out at 01:00, as "1 dated
   later".
8. **A sponsor's match can spend their cap before their bonus is reached.** With a cap of $600 and one
   matched gift of $600, the $400 bonus paid $0.

## 2027-01-08, of ab63a08

A second look at the same code, where the first didn't go. One more bug was found, which needs unlucky
timing. The bug and the gaps above still stand.

Tried on the built program, with nothing wrong but what's listed below:

- 3,000 generated nights across midnight, with ties, every kind of limit and shuffled columns. Each
  statement line's row and payment, each cause's money and the number of donors agreed with a separate
  model.
- Adding and correcting in lists with CR or mixed line ends, blank rows and notes of several lines.
- Odd numbers in the appeal, the years 0 and 9999, five settings of the time zone, and very long rows.
- An offer that starts and ends, and an appeal that changes, while a form is open. Scrolling through
  30 sponsors, resizing from 1 by 1 to 500 by 200, and closing the terminal.
- `--statements` from pipes, into odd folder names and through a link, and on its own output.
- Signals during a save, and other programs that open and lock the list in different ways.

### Bug: stopping the program during a save loses another program's pledge

Bank's one offer is `{ "percent": 100, "cap": 600 }`, and the list has 300 pledges of $100 to Roof.

1. A volunteer enters Cy, 300 and Roof, and presses Enter.
2. During that save, another program adds `19:30,Web,500,Roof` just as README.md says. It opens the
   list to append, waits for `flock`, writes and closes it, all without an error. To time this, open
   the list as soon as a hidden file appears beside it.
3. Straight after that, the volunteer's program gets SIGTERM, or SIGHUP as when its window is closed.

- Right: the list has both Cy's line and Web's, as it does without step 3. No pledge is lost (rule 7),
  and README.md's "Limits" has no such exception. It says that this is tested even for a crash.
- Seen: the list has Cy's line, and Web's $500 is gone. The program exits with 143 or 129 and prints
  nothing about it. That happened in 3 runs of 3 for each signal, and for SIGKILL too.

It also happens without timing the other program. With one that adds a line every 20 ms, a SIGTERM
about 50 ms after Enter lost a line in 2 runs of 6. None was lost with no signal, or with one 300 ms
after Enter. On a list of 100,000 pledges, that later signal lost a line in 1 run of 6.

### For the owner to decide

Each of these was seen, and could hurt a user. They go on from the eight above. The first six lose a
pledge or misplace money with no warning.

9. **A 12-hour time counts as the morning.** Bank doubles gifts until 21:00, up to $600, and Ann gave
   $600 to Roof at 20:00. Bo's $500 to Youth, entered as `10:15` for 22:15, went ahead of her and drew
   $500 of a match that had ended. Roof got $100 of its $600. Should a time that's hours before the
   other pledges be pointed out?
10. **A program that retries for the lock loses its line.** One that opened the list during a save, and
    tried `flock` every quarter of a second, lost its line in 3 runs of 3. NOTES.md allows it a tenth of
    a second, but README.md's advice and its "Limits" don't mention that.
11. **A program that keeps the list open, but not to append, writes over a volunteer's pledge.** It
    opened the list and went to its end, Cy's $300 was saved, and its next line took the place of Cy's.
    README.md says that pledges can be added meanwhile, and doesn't ask for append mode.
12. **In a wide list, a missing line end hides the next pledge.** Under
    `time,donor,amount,cause,table,phone,email,note`, the list ended with `19:00,Ann,100,Roof,4` and no
    line end. With `19:01,Bo,200,Roof` appended, the row still fits the headings, so it's taken as
    written. The papers left Bo out, and the exit code was 0.
13. **A list with a hard link splits in two.** After a correction under one name, a volunteer who used
    the other name had the old amount, and their next pledge reached only their own copy.
14. **A list that's been moved starts again from nothing.** Another volunteer's start created an empty
    one, and the running board then showed "$0 raised" with no warning. The moved file was unharmed.
15. **A bonus that's "Out of reach" can be won by ordinary gifts.** Bank's cap is $500. It doubles gifts
    of $250+, and gives $500 at the 100th donor and $500 at $600 in gifts. That last was "Out of reach",
    and the host asked for 100 donors, but three gifts of $200 won it. NOTES.md says that only the
    smallest gifts and one large one are tried.
16. **Of the bonuses that haven't started, the host names the soonest,** though NOTES.md says that the
    nearest needs the least money. It named $100 for $50,000 in gifts from 20:30, and not $900 for one
    donor from 20:31. Either may be wanted, but the two should agree.
17. **`Anon.` and `Anonymous donor` are each one person.** Two gifts under each made two donors and not
    four, which would delay a bonus at the hundredth donor.
18. **Two thermometers can have the same label.** With three causes at 80 by 24, Youth Club Summer Camp
    and Youth Club Summer Trip were both "Youth Club Summ…".

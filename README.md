# Matched Giving Thermometer

A full-screen terminal display for a fundraising night. It applies sponsors' overlapping offers to
the pledges as they arrive, raises a thermometer for each cause, shows what the next gift would
become, and tells the host what would win the nearest bonus.

    stet build
    cp demo/pledges.csv tmp/rehearsal.csv
    tmp/main demo/appeal.json tmp/rehearsal.csv --at 2027-03-06T20:00

That plays the last two minutes of a sample night. `--at` sets the clock for a rehearsal, so leave
it out on the night itself. The display is made for 80 by 24 or more, and has big figures from 34
rows.

| Key | |
|-|-|
| `b` | The board, for the room |
| `+` `-` | On the board, change the size of the next gift, as in `$100 → $200` |
| `o` | The offers in full, and what each sponsor pays |
| `a` | Add a pledge. A cause's first letters are enough |
| `p` | The pledges. Enter corrects one, and an amount of 0 withdraws it. `n` finds one to fix |
| `q` | Quit. Each pledge is already saved |

## The files

The screen follows both files as they change. The treasurer writes the first:

```json
{
  "title": "Annual Appeal",
  "date": "2027-03-06",
  "causes": [{ "name": "Roof", "goal": 30000 }, { "name": "Youth Club", "goal": 12000 }],
  "sponsors": [
    {
      "name": "Harbor Bank",
      "cap": 9000,
      "offers": [
        { "percent": 100, "cap": 8000, "cause": "Roof", "until": "21:00" },
        { "bonus": 2500, "at_donor": 100 }
      ]
    }
  ]
}
```

- **A match** has `percent` (100 doubles a gift) and `cap`. `per_gift` limits what it adds to one gift.
- A match can have `donors`, as in `"donors": ["Ann Chen", "Bo Reyes"]`, and then covers only those
  people's gifts, and never an anonymous one. The appeal can't be read if the list is empty, is on a
  bonus, or has a name that's blank, "Anon" or "Anonymous". The board's next gift, and those that the
  host asks for, are taken to be from people who aren't listed.
- **A bonus** has `bonus`, and either `at_donor` or `at_total`, which is in dollars.
- Either can be limited by `cause`, `min_gift`, `from` and `until`. A bonus counts only those gifts.
- A sponsor's own `cap` is optional, and covers all of their offers together. Nothing in it is set
  aside for a bonus, so their other offers can spend it first. A bonus is safe when the sponsor's
  cap covers all of their offers in full.

The second is the volunteers' list, in UTF-8, which is created if it's missing:

```csv
time,donor,amount,cause
19:05,Ann Chen,250,Roof
19:06:30,Anonymous,"$1,000.50",Youth Club
```

An amount with a comma needs its quotes. Without them, the row has more cells than the headings, and
is marked to fix. But a row that leaves off its last cells may have no more than the headings, and
is then taken as written. Under `time,donor,cause,amount,table`, the row `19:05,Ann,Roof,2,500` is
$2 from table 500. Keep the cause right after the amount, so that even such a row is marked.

People are told apart by name, here and in a match's `donors`. Case, extra spaces, accents on Latin
letters, apostrophes (`'`, `‘` and `’`) and full stops are ignored, and `ı` is taken as `i`. Names are
still shown and saved as they were typed.

Don't use ditto marks. A quote that's alone in its cell joins its line to the next one that has a
quote, and the list is then refused until that's put right.

Several volunteers can each run the program on the same list, on one computer. Don't keep it open in
a spreadsheet meanwhile, since saving that would overwrite the volunteers' pledges.

Other programs can add lines to it. To be safe, they have to do all of this for each line:

1. Open the list in append mode, by the name that the volunteers use, and without creating it.
2. Wait for an exclusive lock with `flock`.
3. Check that the list's name still leads to the open file, by comparing the device and inode from
   `stat` and `fstat`. If not, a save has just replaced it, so close it and start again.
4. If the list doesn't end with a line end, write one. Then write the whole line, with its own.
5. Flush it before unlocking, and sync the file and its folder so that it survives a power cut.
6. Close the list at once. While it's kept open, pledges can be added but not corrected.

A save is finished before the program stops, whether for Ctrl-C, SIGTERM, SIGHUP or a closed window.
If that save fails, the program says so on standard error.

Times are on the local 24-hour clock, on the appeal's date. One before 05:00 is the next morning.
For any other day, write `2027-03-01 14:00`. A pledge's time from 05:00 to 12:59:59 needs its date
too, since `10:15` may be a slip for `22:15`. Without one, the row is marked to fix, and the form won't
save it. The program writes the date when it fills in such a time. Offers and withdrawn pledges don't
need it.

## After the night

    tmp/main demo/appeal.json demo/pledges.csv --at 2027-03-06T22:00 --statements tmp/papers

That reads both files once, writes these papers into a new folder, prints what each sponsor pays and
exits. It needs no terminal.

- **`sponsor-1.txt`, `sponsor-2.txt` and so on** are the sponsors' statements, in the appeal's order.
  Each has the bill, how much of it goes to each cause, and each gift that an offer paid on, by its
  row. A payment that was cut short says what set it: the limit per gift, the offer's cap or the
  sponsor's cap. A statement names no donor and no other sponsor, so it can be sent as it is. Where
  the screen says "Doubles gifts by Ann Chen or Bo Reyes", it says "by 2 listed people".
- **`causes.csv`** has each cause's goal, and what was given, sponsored and raised.
- **`donors.csv`** has each donor's rows, and their own money in all and for each cause. Each
  anonymous gift has a row of its own.

One missing gift can change what every later gift drew, so it refuses while any pledge is to fix or
dated later, and lists those rows. It also refuses if the folder exists, since that may hold
statements that were sent, or if either file is missing or can't be read. A refusal or a failure to
write says why on standard error, and the exit code is 1.

The folder appears whole or not at all. A run that's stopped may leave a hidden folder beside it,
`.partial-tree-of-NAME`, which the next run into that name removes.

## Limits

- **Stray quotes.** If two of them join lines and neither is a ditto mark, as with `"Bo` and `Cy"`, the
  list is refused only if two of those lines look like pledges, and none is the headings. Otherwise
  they're taken for a note of several lines, which hides any pledge in it. A real note of several
  lines is refused if it begins or ends with a comma or a line break, since its quote is then just
  like a ditto mark. But a closing quote that has a line to itself is taken for the end of a note.
- **A failed save that's tried again.** A save that reports a failure may still have happened, and
  the next try knows its row only by its place and its cells. It doubles the pledge if someone has
  changed or moved that row meanwhile. It loses one if a like pledge took that row just as the save
  failed, or while the list couldn't be read.
- **SIGKILL or a power cut during a save.** A program that skips step 3 above, and opens the list
  during a save, writes to the file that's being replaced. The save moves its line to the new list a
  tenth of a second after replacing it, so SIGKILL or a power cut before then loses that line. It's
  also lost if the program takes longer than that to get the lock. On a list that the volunteers
  can't lock, step 3 is no protection. The volunteer's own pledge may not have been saved either. A
  second SIGINT acts as SIGKILL does, and so does any signal if the save is still running 20 seconds
  later.
- **A window that's closed on a save that then fails.** The warning has nowhere to appear, so look for
  that pledge in the list.
- **A program that keeps the list open.** Corrections are refused meanwhile, and a new pledge is added
  in place, where a failing disk or a power cut can damage its own line. Only Linux can tell that the
  list is open, and only for the user's own file, not reached through a link. Otherwise a correction
  goes ahead, and that program's later lines are lost.
- **The hour when the clocks go back.** Times have no zone, so that hour's pledges drop out of the
  totals, as dated later, until the clock reaches them again.
- **Two people with one name.** Donors are told apart by name alone, so those two count as one donor,
  share a row in `donors.csv`, and both draw a match that lists either.
- **One person with two spellings.** Any difference but those above makes another person, who misses
  a match that lists the first. That includes a hyphen, a space as in `O Neil` or `J. R.` for `J.R.`,
  `ue` for `ü`, `o` or `l` for `ø` or `ł`, and an accent on a Greek or Cyrillic letter.

## What's proved

The proofs cover the sums, from the offers and pledges as they were read to the figures that are
handed to the screen or the papers. Reading the files is only tested: finding each row, what its
cells mean, whether it has a mistake, and which spellings are one person. So a pledge that's missed
or misread there gives wrong totals, and no proof notices. `src/promise.stet` defines what sponsors
owe. For any offers and any list:

- Each pledge whose time has come is counted once, in order of time and then of the list, unless it's
  withdrawn or marked to fix. Nothing else is counted. The number of donors and the median gift come
  from those same gifts.
- No offer pays beyond its cap, and no sponsor beyond theirs.
- Within those caps, each sponsor pays all that they promised, to the cent, and each gift unlocks
  just what it adds to their bills. The board shows that amount as "and unlocked $X".
- A match with `donors` pays on a listed person's gift, within its limits, and on no other gift.
- A cause holds its own gifts and what they unlock, and nothing else.
- Matching money is never matched, and never counts toward a bonus.
- Two lists whose rows read the same give the same totals, so a corrected mistake leaves no trace.
  Writing the correction to the file is only tested.
- The totals are those for the version of each file that the program last took in, and for the time
  when it last looked. That it notices when a file changes is only tested.
- If a new donor's pledge is the next one, at the same second, its cause rises by just what the board
  previewed. If a match lists that donor, it may rise by more, but never by less.
- The gifts that the host asks for reach the bonus, whatever other pledges are entered afterwards and
  whatever times those carry. It then pays in full, unless the sponsor's cap runs out. Even then, it
  pays at least what that cap would leave if their other offers all paid in full, which may be
  nothing. A correction or a change to the offers can still alter what's needed. The words of the
  host's line, such as "will win" or "up to", are only tested.
- A thermometer's level reaches the top only at the goal.
- A statement's bill is what the sponsor promised for the gifts that it's made from. Its lines, its
  offers and its causes each add up to that, and each cause has just what its own gifts drew.
- For each cause, statements that are made from the board's gifts add up to the board's money from
  sponsors. The donors' amounts add up to its money from donors, and there are as many donors as the
  board counts.
- The papers aren't written while a pledge is marked to fix or dated later.
- `--statements` writes no files except to make its folder.

## What's only tested

- The prize in the host's line, and that a bonus is named only if it can be won. Each way of giving
  that NOTES.md lists is played out on generated nights, and those that the line allows have to win
  more than $0. Which bonus is nearest is tested on examples.
- That the line's words come true on generated nights, with pledges that are entered late.
- Which of a sponsor's offers is cut short when their cap runs out.
- That a row with a mistake is marked to fix, and so isn't counted, and that ditto marks hide no line.
- That the board puts each figure and thermometer under the right cause. Its totals, previews and
  latest gifts are compared with a separate model on generated lists, and generated amounts and
  causes' names have to fit at 80 by 24.
- That a time on the 12-hour clock never puts a pledge ahead of its real time, and that a time that the
  form fills in is read back as that time. Both are tried on generated times.
- That a correction changes just its own row. Generated mistakes are corrected on a simulated disk.
- That no pledge is lost or doubled when volunteers save at once, other programs add to the list or
  keep it open, a save fails and is tried again, or the program crashes or is stopped. A signal and a
  kill are each simulated at every file operation of a save, just as another program adds a line. The
  limits above are the exceptions.
- Which gift each line of a statement is for, what it paid and which limit it names, and which donor
  has which rows. These are compared with separate models on generated nights.
- That the papers are made from the board's gifts, and have the proved figures in the right places.
- That a statement names no donor and no other sponsor. On generated nights, it has to stay the same
  when the donors are renamed, in a match's `donors` too, and other sponsors are added.
- That a listed person's gift is matched under any spelling that counts as theirs, and under no other.
  Pairs of spellings are generated.
- The words that say whose gifts a match covers, and that a faulty `donors` is refused.
- That the folder appears whole or not at all, and that one that exists is left alone. A kill, a power
  cut, a disk fault and a second run are simulated at each file operation.
- Reading both files, including amounts, times and which names are one donor, and all drawing and
  keys. The built program is run on 100,000 pledges, and with 5,000 people listed, its board has to
  appear within two seconds.

Overflow, and that a gift's cause is one of the appeal's, are checked as the program runs.

# Matched Giving Thermometer

This is a full-screen terminal display for a charity's fundraising night. The treasurer writes down
the causes and the sponsors' offers, and volunteers enter pledges as they come. The screen raises a
thermometer for each cause, shows what the next gift would become once it's matched, and tells the
host what would win the nearest bonus. Afterwards, the program writes each sponsor's statement.

To watch the last two minutes of a sample night, run these from the project's folder:

    stet build
    cp demo/pledges.csv tmp/rehearsal.csv
    tmp/main demo/appeal.json tmp/rehearsal.csv --at 2027-03-06T20:00

The program takes two files, the appeal and the list of pledges, and follows both as they change.
`--at` sets the clock for a rehearsal, so leave it out on the night itself. The screen should be 80
by 24 or more, and the total is in big figures from 34 rows.

## Before the night

The treasurer writes the appeal in JSON, with amounts in dollars:

```json
{
  "title": "Annual Appeal",
  "date": "2027-03-06",
  "causes": [{ "name": "Roof", "goal": 30000 }, { "name": "Youth Club", "goal": 12000 }],
  "sponsors": [
    {
      "name": "Harbor Bank",
      "cap": 9000,
      "offers": [
        { "percent": 100, "cap": 8000, "cause": "Roof", "until": "21:00" },
        { "bonus": 2500, "at_donor": 100 }
      ]
    }
  ]
}
```

- **A match** has a `percent`, where 100 doubles a gift, and a `cap`. `per_gift` limits what it adds
  to one gift.
- **A bonus** has a `bonus`, and either `at_donor` or `at_total`.
- Either can be limited by `cause`, `min_gift`, `from` and `until`. A bonus counts only those gifts.
- A match with `"donors": ["Ann Chen", "Bo Reyes"]` covers only those people's gifts. The appeal is
  refused if `donors` is empty, is on a bonus, or has a name that's blank, "Anon" or "Anonymous".
- A sponsor's own `cap` is optional, and covers all of their offers together. None of it is set aside
  for a bonus, so a bonus is safe only if that cap covers all of their offers in full.

## On the night

| Key | What it does |
|-|-|
| `a` | Adds a pledge. A cause's first letters are enough, and the time is filled in for you. |
| `p` | Lists the pledges. Enter corrects one, an amount of 0 withdraws it, and `n` finds one to fix. |
| `b` | Shows the board, which is for the room. |
| `+` `-` | Changes the size of the board's next gift, as in `$100 → $200`. Up and Down do too. |
| `o` | Shows the offers in full, and what each sponsor pays. |
| `q` | Quits. Each pledge is already saved. |

Several volunteers can each run the program on the same list, on one computer. Don't keep the list
open in a spreadsheet meanwhile, since saving that would overwrite their pledges. If the program is
stopped by Ctrl-C, SIGTERM, SIGHUP or a closed window, it first finishes any save, and says so on
standard error if that fails.

**Times** are on the local 24-hour clock, on the appeal's date, and one before 05:00 is the next
morning. For any other day, write `2027-03-01 14:00`. A pledge from 05:00 to 12:59:59 needs its date
too, since `10:15` may be a slip for `22:15`. Without one, the row is marked to fix, and the form
won't save it. Offers and withdrawn pledges don't need it.

**People** are told apart by name, in the list and in a match's `donors`. Case, extra spaces, accents
on Latin letters, apostrophes (`'`, `‘` and `’`) and full stops are ignored, and `ı` is taken as `i`.
Names are still shown and saved as they were typed. The board's next gift, and those that the host
asks for, are taken to be from people whom no match lists.

**The list** is a CSV file in UTF-8, which the program creates if it's missing:

```csv
time,donor,amount,cause
19:05,Ann Chen,250,Roof
19:06:30,Anonymous,"$1,000.50",Youth Club
```

If you edit it by hand, put quotes around an amount that has a comma. A row with more cells than the
headings is marked to fix, but one that fits them is taken as written. Under
`time,donor,cause,amount,table`, the row `19:05,Ann,Roof,2,500` is $2 from table 500, so keep the
cause right after the amount, where such a slip is marked.

Don't use ditto marks. A quote that's alone in its cell joins its line to the next one that has a
quote, and the list is refused until that's put right.

## After the night

    tmp/main demo/appeal.json demo/pledges.csv --at 2027-03-06T22:00 --statements tmp/papers

That reads both files once, writes these papers into a new folder, prints what each sponsor pays and
exits. It needs no terminal, and after a real night it needs no `--at`.

- **`sponsor-1.txt`, `sponsor-2.txt` and so on** are the sponsors' statements, in the appeal's order.
  Each has the bill, how much of it goes to each cause, and each gift that an offer paid on, by its
  row, with any limit that cut the payment short. It names no donor and no other sponsor, so it can
  be sent as it is.
- **`causes.csv`** has each cause's goal, and what was given, sponsored and raised.
- **`donors.csv`** has each donor's rows, and their own money in all and for each cause. Each
  anonymous gift has a row of its own.

One missing gift can change what every later gift drew, so the program refuses while any pledge is to
fix or dated later, and lists those rows. It also refuses if the folder exists, or if either file is
missing or can't be read. If it refuses or fails, it says why on standard error and exits with 1.

The folder appears whole or not at all. A run that's stopped may leave a hidden folder beside it,
`.partial-tree-of-NAME`, which the next run into that name removes.

## Adding pledges from another program

To be safe, a program has to do all of this for each line:

1. Open the list in append mode, by the name that the volunteers use, and without creating it.
2. Wait for an exclusive lock with `flock`.
3. Check that the list's name still leads to the open file, by comparing the device and inode from
   `stat` and `fstat`. If not, a save has just replaced it, so close it and start again.
4. If the list doesn't end with a line end, write one. Then write the whole line, with its own.
5. Flush it before unlocking, and sync the file and its folder so that it survives a power cut.
6. Close the list at once.

## Limits

**Names, times and bonuses**

- Two people with one name count as one donor, share a row in `donors.csv`, and both draw a match
  that lists either. `Anonymous donor` is one person too, unlike `Anonymous`.
- Any difference in spelling but those above makes another person. That includes a hyphen, a space
  as in `O Neil` or `J. R.`, `ue` for `ü`, `o` or `l` for `ø` or `ł`, since a stroke isn't an accent,
  and an accent on a Greek or Cyrillic letter.
- Times have no zone. When the clocks go back, that hour's pledges drop out of the totals until the
  clock reaches them again.
- A bonus that's "Out of reach" may still be won by gifts of a middling size.

**The list**

- Two stray quotes that aren't ditto marks, as in `"Bo` and `Cy"`, can hide the pledges between them.
  They're taken for a note of several lines, unless two of those lines look like pledges and none is
  the headings.
- A real note of several lines is refused if it begins with a comma or a line break, or ends with a
  comma, since its quote is then like a ditto mark. It may end with a line break, so long as no cell
  after it is filled in.
- In a list with many columns, a missing line end can hide the next pledge.
- A hard link to the list splits it in two, once a save replaces the file.
- If the list is moved, the next start makes an empty one, and running boards follow that.

**Saves**

- A save that reports a failure may still have happened. Trying again doubles the pledge if someone
  has changed or moved its row meanwhile. It loses one if a like pledge took that row just as the save
  failed, or while the list couldn't be read.
- If a window is closed and its save then fails, the warning has nowhere to appear, so look for that
  pledge in the list.
- SIGKILL or a power cut during a save can lose its pledge. A second SIGINT acts as SIGKILL does, and
  so does any signal if the save is still running 20 seconds later.

**Other programs**

- One that skips step 3 may write to a file that's being replaced. The save moves that line over a
  tenth of a second later, so it's lost if SIGKILL or a power cut comes first, or if the program takes
  longer to get the lock. On a list that the volunteers can't lock, step 3 is no protection.
- While one keeps the list open, corrections are refused, and a new pledge is added in place, where a
  failing disk or a power cut can damage its own line. Only Linux can tell that the list is open, and
  only for the user's own file, not reached through a link. Otherwise a correction goes ahead, and
  that program's later lines are lost.
- One that keeps the list open, but not to append, can write over a pledge.

## What's proved

`stet prove` checks the sums, from the offers and pledges as they were read to the figures that are
handed to the screen or the papers. `src/promise.stet` defines what sponsors owe. These hold for any
offers and any list:

- Each pledge whose time has come is counted once, in order of time and then of the list, unless it's
  withdrawn or marked to fix. Nothing else is counted. The number of donors and the median gift come
  from those same gifts.
- No offer pays beyond its cap, and no sponsor beyond theirs. Within those caps, each sponsor pays all
  that they promised, to the cent, and each gift unlocks just what it adds to their bills.
- A match with `donors` pays on a listed person's gift, within its limits, and on no other gift.
- A cause holds its own gifts and what they unlock, and nothing else. Its thermometer's level reaches
  the top only at the goal.
- Matching money is never matched, and never counts toward a bonus.
- Two lists whose rows read the same give the same totals, so a corrected mistake leaves no trace.
- The totals are those for the version of each file that the program last took in, and for the time
  when it last looked.
- If a new donor's pledge is the next one, at the same second, its cause rises by just what the board
  previewed. If a match lists that donor, it may rise by more, but never by less.
- The gifts that the host asks for reach the bonus, whatever other pledges are added and whatever
  times those carry, unless a pledge is corrected or the offers change. It pays at least what the
  sponsor's cap would leave if their other offers all paid in full, which may be nothing, and it pays
  in full unless that cap runs out.
- A statement's bill is what the sponsor promised for the gifts that it's made from. Its lines, its
  offers and its causes each add up to that, and each cause has just what its own gifts drew.
- For each cause, statements that are made from the board's gifts add up to the board's money from
  sponsors. The donors' amounts add up to its money from donors, and there are as many donors as the
  board counts.
- `--statements` writes nothing while a pledge is marked to fix or dated later, and never writes a
  file except to make its folder.

Overflow, and that a gift's cause is one of the appeal's, are checked as the program runs.

## What's only tested

`stet test --scripts` checks the rest, on examples and on generated nights.

- **Reading the files** is only tested, so a pledge that's missed or misread gives wrong totals, and
  no proof notices. That covers noticing a change, finding each row, ditto marks, amounts, times,
  which rows are to fix, which spellings are one person, and refusing a faulty appeal.
- **Saving** is tested on a simulated disk. A correction has to change just its own row. Apart from
  the limits above, no pledge may be lost or doubled when volunteers save at once, other programs add
  to the list, a save is tried again, or the program is stopped or killed at any file operation.
- **The host's line** is tested for which bonus it names, its prize, and that words such as "will win"
  come true when pledges are entered late. So is which offer is cut short when a sponsor's cap runs
  out.
- **Drawing and keys** are tested, including the words for each offer. The board's figures are
  compared with a separate model, and names and amounts have to fit under the right cause at 80 by 24.
- **The papers** are tested for being made from the board's gifts, with the proved figures in the
  right places, and for naming no donor or other sponsor. Each statement's lines and each donor's rows
  are compared with separate models. The folder has to appear whole or not at all after a kill, a
  power cut, a disk fault or a second run, and one that exists has to be left alone.
- **Speed** is tested on the built program. With 100,000 pledges and 5,000 people listed, its board
  has to appear within two seconds.

NOTES.md has the rules that must always hold, and the finer ones that this page leaves out.

# Matched Giving Thermometer

A full-screen terminal display for a fundraising night. It applies sponsors' overlapping offers to
the pledges as they arrive, raises a thermometer for each cause, shows what the next gift would
become, and tells the host what would win the nearest bonus.

    stet build
    cp demo/pledges.csv tmp/rehearsal.csv
    tmp/main demo/appeal.json tmp/rehearsal.csv --at 2027-03-06T20:00

That plays the last two minutes of a sample night. `--at` sets the clock for a rehearsal, so leave
it out on the night itself. The display is made for 80 by 24 or more, and has big figures from 34
rows.

| Key | |
|-|-|
| `b` | The board, for the room |
| `+` `-` | On the board, change the size of the next gift, as in `$100 → $200` |
| `o` | The offers in full, and what each sponsor pays |
| `a` | Add a pledge. A cause's first letters are enough |
| `p` | The pledges. Enter corrects one, and an amount of 0 withdraws it. `n` finds one to fix |
| `q` | Quit. Each pledge is already saved |

## The files

The screen follows both files as they change. The treasurer writes the first:

```json
{
  "title": "Annual Appeal",
  "date": "2027-03-06",
  "causes": [{ "name": "Roof", "goal": 30000 }, { "name": "Youth Club", "goal": 12000 }],
  "sponsors": [
    {
      "name": "Harbor Bank",
      "cap": 9000,
      "offers": [
        { "percent": 100, "cap": 8000, "cause": "Roof", "until": "21:00" },
        { "bonus": 2500, "at_donor": 100 }
      ]
    }
  ]
}
```

- **A match** has `percent` (100 doubles a gift) and `cap`. `per_gift` limits what it adds to one gift.
- **A bonus** has `bonus`, and either `at_donor` or `at_total`, which is in dollars.
- Either can be limited by `cause`, `min_gift`, `from` and `until`. A bonus counts only those gifts.
- A sponsor's own `cap` is optional, and covers all of their offers together.

The second is the volunteers' list, in UTF-8, which is created if it's missing:

```csv
time,donor,amount,cause
19:05,Ann Chen,250,Roof
19:06:30,Anonymous,"$1,000.50",Youth Club
```

Several volunteers can each run the program on the same list, on one computer. Other programs can
add lines to it, and should lock it with `flock` while they do, or a line that's added at the very
instant of a save can be lost. Don't keep it open in a spreadsheet meanwhile, since saving that
would overwrite the volunteers' pledges.

Times are on the local 24-hour clock, on the appeal's date. One before 05:00 is the next morning.
For any other day, write `2027-03-01 14:00`.

## What's proved

For any offers and any list of gifts:

- No offer pays beyond its cap, and no sponsor beyond theirs.
- A cause's money from donors is exactly the sum of its own gifts. Counting a gift and what it
  unlocks changes no other cause's total, and together the causes hold just what the sponsors pay.
- Matching money is never matched. A match pays no more than its percentage of the donors' gifts
  that it covers, and a bonus for a total pays nothing until those gifts alone reach it.
- A sponsor pays for a gift what was previewed for that gift. Adding up the sponsors' previews for
  the board is only tested.
- The level that's worked out for a thermometer reaches the top only at the goal.

## What's only tested

- Which gifts an offer covers, counting donors, and that each gift gets all that it's due. These are
  compared with a separate model, to the cent, on generated nights.
- That correcting a pledge gives the same totals as entering it correctly. Every total is worked out
  afresh from the list, and generated mistakes are corrected through a simulated disk.
- That doing what the host's line says wins the bonus.
- That no pledge is lost or doubled when volunteers save at once, or a save fails and is tried again.
- Reading both files, and all drawing and keys. The built program is run on 100,000 pledges.

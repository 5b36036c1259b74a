# Notes

## Rules that must always hold
1. Money given for one cause never fills another's thermometer, and nor does what it draws from
   sponsors.
2. No sponsor pays beyond the promised cap.
3. Matching money is never itself matched.
4. Correcting a pledge gives the same totals, to the cent, as entering it correctly at first.
5. A gift gets everything that it was promised, from every offer that covers it.
6. What the screen says would win a bonus does win it. When the host says "will win", those gifts
   win all of the prize, and with "up to" they win something, whatever other pledges are entered
   afterwards and whatever times those carry.
7. No pledge is lost without a warning, or entered twice, even when several volunteers type at once or
   the program is stopped during a save. README.md's "Limits" has the exceptions.
8. The papers that `--statements` writes add up, to the cent. A statement's lines, its offers and its
   causes each sum to that sponsor's bill. For each cause, the donors' amounts sum to `given`, the
   statements' amounts sum to `sponsored`, and `raised` is what the board shows.
9. Their folder appears whole or not at all, even if the disk fills or the program is stopped, and
   nothing that was already there is changed.
10. No papers are written while a pledge is to fix or dated later.
11. A statement names no donor and no other sponsor. Nor does it name the people that a match lists,
    even if there's only one.
12. If a match has `donors`, a listed person's gift gets it, within its limits, under any spelling that
    counts as theirs. Nobody else's gift draws a cent of it.
13. A time that the program fills in is always read back as that same time.

## Other rules
These are the ones that neither SPEC.md nor README.md gives.

### Offers
- An offer goes by a pledge's time, and not by when either was entered. It covers a gift at exactly
  `from`, but not one at exactly `until`.
- A match is rounded down to the cent on each gift. The gift that reaches a cap gets what's left.
- A sponsor's cap is spent first come, first served. Within one gift, their offers draw on it in the
  order that they're listed.
- A bonus that names no cause goes to the cause of the gift that wins it. Sponsors' money counts toward
  a cause's goal.
- An amount is under $1,000,000,000, and a percentage is a whole number from 1 to 1,000,000.

### Donors
- The hundredth donor is the hundredth person. Each gift from "Anonymous", "Anon" or a blank name is
  a new donor, under any spelling of those, such as "Anon." or "...".
- A person who's twice in a match's `donors` counts once, with the first place and spelling.
  `"donors": null` is the same as leaving it out.
- The screen says whose gifts such a match covers, after any minimum and cause: "by Ann Chen", "by Ann
  Chen or Bo Reyes" or "by Ann Chen or 2 others". A statement says "by 1 listed person" or "by 3 listed
  people", even if none of them gave, or else its wording would show who did.

### The host's line
- It names the open bonus that needs the least money, with each donor reckoned at the median gift so
  far (the larger, if two are in the middle), or $50 before the first. The larger prize breaks a tie.
  If none that's open is within reach, it names the soonest to start, and the nearest of any that
  start together.
- The prize is what's left once the winning gifts have drawn on the sponsor's other offers. To find
  it, each cause is tried with gifts of $1 or the bonus's minimum, and for a total, with one gift too.
  If some of those ways win nothing, the line names the cause or the size that wins.
- If they all win nothing, the bonus isn't named, and is shown as "Out of reach". That holds even if
  the match that would use up the cap is about to end, since the host shouldn't ask the room to wait
  while gifts are being matched.
- The line says "will win" only if the sponsor's cap would leave that whole prize after every other
  offer of theirs had paid in full, even one that has ended. It says "will win up to" if that would
  leave part of it, and "could win …, if their cap lasts" if it would leave nothing.

### The board
- The next gift is taken to be from a new donor, and includes any bonus that it wins.
- From 80 by 24 up, a cause's name of up to 30 columns is shown whole, at least two spaces from the
  next. It takes a second line if it needs one, and breaks only between words. A longer name gets up
  to 30 columns on each line, or more if there's room, and is cut short beyond that.
- Causes and live offers that don't fit with their figures whole, and causes whose names don't, take
  turns of 8 seconds. Offers that are over are shown only if there's room.
- A bonus is celebrated for 20 seconds after the winning gift's time.

### Reading the files
- A file that can't be read stops the program from starting, with exit code 1. Later on, its last
  good contents stay in force under a warning, and no pledge is saved into a list that can't be read.
- A list can't be read if a quote isn't closed, or if a ditto mark joins even the headings to a line.
- The list may have other columns, and its columns may be in any order.
- A row with a mistake counts nowhere until it's fixed, and a pledge that's dated after the clock
  waits until then. Every page says how many there are of each.
- A comma in an amount has to mark thousands, and an hour needs two digits.
- Blank cells beyond the headings mark a row to fix only if the cell after its amount is exactly three
  digits, with or without cents (`500`, `500.5` or `500.50`).

### Saving a pledge
- A new pledge's time is that of the first try to save it, with its date if it needs one. If that try
  is refused, the form shows the time.
- A correction keeps its row, its other columns and, unless that's what is corrected, its time. It's
  refused if someone else has changed or moved that row since it was opened.
- A correction removes any cells beyond the headings. The form shows those that aren't blank, and both
  cells of an amount that may be split. A column that holds the 500 of `2,500` is kept, so saving such
  a row unchanged confirms its amount as written.
- A save waits 5 seconds for other volunteers' saves, and for programs that have locked the list. A
  list that can be replaced but not locked is still saved.
- A pledge that's refused, or whose save fails, stays in the form. If the program is then stopped, it
  gives the reason on standard error, and its exit code is the same as for any other stop.

### The papers
- A statement's line names a limit only if the offer paid less than its percentage, rounded down, or
  less than its bonus. In a tie it names the limit per gift, then the offer's cap, then the sponsor's.
- A bonus has one line, for the gift that reached it, even at $0. No other gift that drew nothing has
  one. A bonus that wasn't reached says how far the gifts that it covers got.
- A line has the gift's own date, so one at 00:30 has the next day's. Seconds are shown unless they're 0.
- A statement gives the title and the causes as the appeal has them, even one that's named after a
  donor or a sponsor. A control character in a name, such as a line break, is shown as `�`.
- A table begins with a byte-order mark only if it has text beyond ASCII, which a spreadsheet would
  otherwise garble. As in the list, a `'` goes before a name that a spreadsheet would run as a formula.
- Withdrawn pledges are in none of the papers, and never hold them up, whatever their times.
- Even an empty folder, a file or a link at the folder's name is refused. The folder that holds it has
  to exist.
- If only the last sync or the printing of the sponsors' lines fails, the exit code is 1, and the
  folder stays, whole.

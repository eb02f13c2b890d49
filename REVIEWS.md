# Reviews

## 2027-01-06, at 8a8167e (after `change` was added)

I found no wrong answer, lost data or panic. I found one bug, of speed.

### What I tried
- 1,584 random files against a separate model, with every kind of line, windows of up to 45 days, a
  leap day and the calendar's end. All of the output and every exit code matched.
- `change` on a show's first and last days, on one that's running, and on 5,000 reservations with
  tied first days, which kept their order in `list` and `AT RISK`.
- Odd numbers and dates, objects named `loan` or `#12`, byte-order marks, CR, UTF-16, a 50 MB
  comment, a file cut short, doubled, linked or piped into the program again, and a full disk.
- A million lines for 100,000 objects (6 seconds), README.md's examples, and the library from
  another project.

### Bug: "no end date" or "for life" makes a run take minutes
The format has no open end, so staff would book a permanent display until 9999-12-31, as the
project's own tests do.

    awk 'BEGIN { print "today 2027-01-06"; for (i = 1; i <= 5000; i++) {
      print "object o" i " 600000 lux-hours per 365 days"
      print "reserve o" i " display hall 2027-01-06 to 9999-12-31 200 lux 8 hours" } }' > hall.txt
    tmp/main hall.txt

- **Right:** 5,000 `reserved` lines in a few seconds. Each object has just one booking, and with
  2127-01-06 as the last day, the same output takes 1.7 seconds.
- **Seen:** that output, after 178 seconds. The file is the whole record, so staff wait that long
  again for every line that they add.

A lifetime allowance does the same. 200 objects at `1200000 lux-hours per 3652425 days`, each with
ten month-long records, took 168 seconds. At `per 36500 days` they took 0.7. README.md and NOTES.md
give the cost of one such request, but not what it comes to for a collection.

### For the owner to decide
README.md or NOTES.md names each of these. I tried them, and each could hurt a user. In the first
four, the quilt has 15,000 lux-hours per 365 days, and the loan `lyon` is booked for 2027-11-01 to
2027-11-30 at 50 lux for 8 hours.

1. **A running show can't be dimmed by a change.** On 2027-11-20,
   `change quilt lyon 2027-11-01 to 2027-11-30 30 lux 8 hours` is a bad line, and so is the same from
   2027-11-20. The run prints no answers and exits with 2. That protects the light that has fallen,
   but the ticket speaks of lights being turned down, and doesn't list this as a bad line. Staff are
   back to canceling and reserving. No offer for a running show can be copied into a change as it
   stands, not even `shorter`: a try has to begin today or later, and the change needs the old first
   day. Should a change be able to apply from today on?
2. **A change can rewrite the past days' brightness.** On the same day, a change to `40 lux 10 hours`
   is accepted, and `list` then says that the 19 days shown at 50 lux were at 40. The lux-hours stay
   right, but a lender may care about the lux. Should past lux and hours each have to stay?
3. **An object can be booked in two places at once.** A display from 2027-11-10 to 2027-11-12 is
   reserved with no warning, while the quilt is in Lyon. Should that be flagged?
4. **A forgotten `today` line erases light that has fallen.** If `cancel quilt lyon` is added during
   the loan with no fresh `today`, it frees all 30 days, and 30 more in December are then accepted.
   Should the command warn when its last `today` is behind the clock?
5. **Editing an old line can drop a loan that took place.** I moved an old record's dates. A loan
   that had ended was then `REFUSED`, and a later display that had been refused was reserved. Is the
   warning in README.md enough?
6. **In the library, a mistyped year can't be taken back.** One change dated 2072, which itself
   failed for an unknown label, left a lone Budget rejecting the real date. Should a failed request
   move the date?

## 2027-01-06, at 5bb5cff (a second look at the same code)

I found no new bug. The bug of speed and the six questions above are still open.

### What I tried
- 1,000 random files against a new model, with windows of 90 to 3,650 days, where the last review's
  stopped at 45. They had up to six objects, and years of history that crossed 2000 and 2100. The
  model searched for each offer itself. All of the output, with 4,883 sets of offers, and every exit
  code matched. So did the 24 given cases.
- Decimal commas, exponents, other scripts' digits and other forms of date. Each was read rightly or
  was a bad line. Also no-break spaces, escape codes, trailing comments, a named pipe, and closed
  input and output.
- From another project, forging a Budget or a Collection, or editing one's entries, budgets or date
  without its methods. The compiler refused each.
- Years of use. None of these seems to me a bug:
  - 5,000 objects in 120 exhibitions of 200, each tried twice and then booked, took 1.7 seconds with
    ten-year windows, and 18 with hundred-year ones. Far larger files are slow too: 20,000 objects
    in 1,000 such exhibitions took 24 seconds, and over 100, where I stopped it.
  - Ten years of daily records for 100 objects took 32 seconds.
  - 3,650 one-day reservations, all left at risk through 1,825 corrections, took two minutes, but
    that prints five million `AT RISK` lines.

### For the owner to decide
These follow from rules in README.md or NOTES.md, and aren't in the list above. I tried each, with
the same quilt, and the same loan `lyon` where it's named.

7. **Light that's known to have fallen can't be entered while a show runs.** On 2027-11-20, Lyon
   reports 100 lux, so the quilt has already had 15,200 lux-hours. Correcting it is a bad line, and
   if staff wait for the loan to end, as README.md says to, a week's display in December is reserved
   meanwhile. They can cancel and then correct, but the rest of the loan is then refused, and goes
   uncounted until they record it. Should a running show's past days be correctable?
8. **One refusal makes every later run exit with 1.** Old lines may never be edited, so the code
   stays 1 after the show is shortened and booked, and a script can't see a new refusal by it.
   Should only the lines after the last `today` count?
9. **No line just asks what's at risk now.** After an allowance of 9,000 puts `lyon` at risk,
   neither `list` nor the `today` on which it opens says so. The only warning is among the old
   answers, which look the same once the risk is gone. Should `list` mark it?
10. **One object can get two budgets.** `object quilt` and `object Quilt` are both accepted, and each
    then takes 12,000 lux-hours in one spring. So are two spellings of `café` that look the same on
    screen (é as one character, or as e and an accent). Should such a name be a bad line?
11. **A cancel after closing time forgets that day's light.** On the evening of 2027-11-20, canceling
    `lyon` frees the 20th, and 18 days in December are then reserved, for 15,200 lux-hours in truth.
    Only NOTES.md tells staff to move `today` on first. Should README.md say so, beside `cancel`?
12. **A point can be misread.** `7.30 hours`, meant as seven and a half, is 7.3, so 41 days at 50 lux
    are reserved though they'd be 375 lux-hours over. `15.000 lux-hours` is fifteen, which errs on
    the safe side. Should the format take `7:30`, or README.md warn of this?
13. **In the library, a copied Budget forgets the date.** With the Collection at 2027-11-20, a copy of
    the quilt's Budget accepted a cancel dated 2027-10-01, and freed the 19 days already shown. The
    Collection wasn't touched. Should the copy carry its Collection's date?

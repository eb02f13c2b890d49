# lightbudget

Light fades textiles and drawings, so conservators limit an object's exposure in lux-hours, which is
the brightness on it multiplied by the hours that it's lit. lightbudget is a library, with a small
command, that keeps this budget.

Each object has an allowance, such as 15,000 lux-hours in any 365 days in a row. Each such stretch
of days is called a window. A display or a loan is booked only if every window that it touches stays
within the allowance. A refusal names the worst window and its excess, and staff can ask what would
fit instead.

## Booking a display

Save the first block below as season.txt. Then build the command and run it, and it prints the
second block.

    stet build               # writes tmp/main
    tmp/main season.txt      # with no file, it reads standard input

```budget
today 2027-01-06
object quilt 15000 lux-hours per 365 days
record quilt display autumn 2026-10-01 to 2026-10-20 50 lux 8 hours
reserve quilt loan lyon 2027-11-01 to 2027-11-30 50 lux 8 hours
reserve quilt display spring 2027-03-01 to 2027-03-10 50 lux 8 hours
```

```output
line 3: recorded quilt display autumn
line 4: reserved quilt loan lyon
line 5: REFUSED quilt display spring: 2026-12-01 to 2027-11-30 would have 16,000 lux-hours, 1,000 too many
```

The quilt was shown last autumn, and is promised to Lyon in November. The spring display is refused,
because one window would hold both it and that loan. `autumn`, `lyon` and `spring` are labels, which
you choose.

The file is the whole record, and the command saves nothing. Its lines are carried out in order, so
add new ones at the end, after a fresh `today` line, and the earlier answers stay as they were.

**Never edit an old line. The program can't tell that you did.** It would decide every later line
afresh, so a loan that has already taken place might be refused, and its light would no longer
count. [Add a line that puts it right](#putting-things-right) instead.

## Everyday work

The examples from here on continue the same season.txt. Add the first block of each to the end of
the file, in the order shown. The command then prints its earlier answers, followed by the second
block.

### Asking what would fit

A `try` books nothing. It says whether a show would fit, and if not, what would:

```budget
try quilt display spring 2027-03-01 to 2027-03-10 50 lux 8 hours
```

```output
line 6: TOO MUCH quilt display spring: 2026-12-01 to 2027-11-30 would have 16,000 lux-hours, 1,000 too many
line 6: shorter: 2027-03-01 to 2027-03-07 50 lux 8 hours
line 6: dimmer: 2027-03-01 to 2027-03-10 37.5 lux 8 hours
line 6: fewer hours: 2027-03-01 to 2027-03-10 50 lux 6 hours
line 6: later: 2028-10-24 to 2028-11-02 50 lux 8 hours
```

A try may name several objects, and each gets a line, in the order named. One that fits gets a line
like `fits quilt loan lyon: 3,000 lux-hours to spare`, which is what its worst window would have
left. If any doesn't fit, the four offers follow, once. Each changes just one thing, as little as it
can, and fits every object named. It's `none` if no such change would do. Offers weigh only light,
so one may share days with another booking.

### Booking an exhibition

A `reserve` line that names several objects books all of them or none. Here some lace joins the
quilt, and the lights have to be dimmed further for it:

```budget
object lace 2500 lux-hours per 365 days
reserve quilt lace display spring 2027-03-01 to 2027-03-10 37.5 lux 8 hours
reserve quilt lace display spring 2027-03-01 to 2027-03-10 30 lux 8 hours
```

```output
line 8: NOT BOOKED quilt display spring
line 8: REFUSED lace display spring: 2026-03-11 to 2027-03-10 would have 3,000 lux-hours, 500 too many
line 9: reserved quilt display spring
line 9: reserved lace display spring
```

If every object fits, each gets a reservation of its own, which is changed, canceled or corrected by
itself. Otherwise each that doesn't fit is `REFUSED`, and each that does is `NOT BOOKED`. A booking
that's refused takes no label, so it can be made again under the same one.

### Canceling or changing a reservation

Three days into the show, the lace is taken down, and the quilt is to stay two days longer:

```budget
today 2027-03-04
cancel lace spring
change quilt spring 2027-03-01 to 2027-03-12 30 lux 8 hours
list quilt
```

```output
line 11: canceled lace spring, which frees 2027-03-04 to 2027-03-10
line 12: changed quilt display spring
line 13: quilt display autumn 2026-10-01 to 2026-10-20 50 lux 8 hours
line 13: quilt display spring 2027-03-01 to 2027-03-12 30 lux 8 hours
line 13: quilt loan lyon 2027-11-01 to 2027-11-30 50 lux 8 hours
```

A show has begun once its first day is before today. Canceling it then keeps the days that were
shown, under its label. Canceling it sooner frees the label too. A cancel frees today's light, so
**after closing time, move `today` on to tomorrow first.**

A change fits if every window that its new days touch, from today on, would be within the allowance.
Otherwise it's `REFUSED`, even if it asks for less light than before, and the reservation stays as
it was. It's a bad line if the show has ended, or if its first or last day is moved to before today.

**Once a show has begun, a change can move only its last day.** Write the first day and the lights
as booked. Any other first day, lux or hours is a bad line, even for a show at 0 lux or 0 hours. To
dim, brighten or postpone the rest of such a show, first
[try it under its label](#saving-a-reservation-thats-at-risk). Then cancel it, and reserve what fits
or is offered under a new label.

## Putting things right

### Correcting a past display, or an allowance

If a show that has ended didn't run as written, add a `correct` line. Recording it again would count
it twice. To give an object another allowance, add an `allowance` line. Neither is ever refused for
light, or changes an earlier answer. Here the autumn display was recorded with the wrong dates:

```budget
correct quilt autumn 2026-11-20 to 2026-12-10 50 lux 8 hours
```

```output
line 14: corrected quilt display autumn, OVER THE ALLOWANCE: 2026-11-20 to 2027-11-19 has 18,880 lux-hours, 3,880 too many
line 14: AT RISK quilt display spring: 2026-11-20 to 2027-11-19 would have 18,880 lux-hours, 3,880 too many
line 14: AT RISK quilt loan lyon: 2026-11-20 to 2027-11-19 would have 18,880 lux-hours, 3,880 too many
```

A reservation is at risk if its days from today on touch a window that's over the allowance. After a
`record`, a `correct`, an `allowance` or a `list`, the command names each of that object's
reservations at risk, whether or not that line caused it. They're in `list`'s order, each with its
worst such window, and they stay booked, for staff to decide on. An old warning stays among the
answers too, so add a `list` to see what's at risk now.

### Saving a reservation that's at risk

Try dates and lights under the reservation's own label, and the object is judged as if that had just
been canceled. If the show hasn't begun, copy any offer into a `change` line, as this does with the
`later` one:

```budget
try quilt loan lyon 2027-11-01 to 2027-11-30 50 lux 8 hours
change quilt lyon 2027-11-11 to 2027-12-10 50 lux 8 hours
```

```output
line 15: TOO MUCH quilt loan lyon in place of its reservation: 2026-11-20 to 2027-11-19 would have 18,880 lux-hours, 3,880 too many
line 15: shorter: 2027-11-01 to 2027-11-09 50 lux 8 hours
line 15: dimmer: 2027-11-01 to 2027-11-30 24.47 lux 8 hours
line 15: fewer hours: 2027-11-01 to 2027-11-30 50 lux 3.91 hours
line 15: later: 2027-11-11 to 2027-12-10 50 lux 8 hours
line 16: changed quilt loan lyon
```

A try begins today or later, so for a show that has begun, take just the last day from its `shorter`
offer.

### A running show that's brighter than booked

A show can't be corrected until it has ended, but don't wait to count its light. Say that on
2027-11-20, Lyon reports that it has been using 100 lux, and not 50. Record just the extra 50, up to
yesterday, under a new label:

```budget
today 2027-11-20
record quilt loan lyon-extra 2027-11-11 to 2027-11-19 50 lux 8 hours
```

```output
line 18: recorded quilt loan lyon-extra, OVER THE ALLOWANCE: 2026-11-20 to 2027-11-19 has 18,480 lux-hours, 3,480 too many
line 18: AT RISK quilt loan lyon: 2026-11-21 to 2027-11-20 would have 18,480 lux-hours, 3,480 too many
```

That light counts at once, so later bookings are judged on it. If the lights stay up, correct
`lyon-extra` to a later last day as the days pass.

The two entries add up to the true light, so they can stay as they are. **If you later correct the
loan itself to its true lights, first correct the extra to 0 lux, or it's counted twice.** This is
for a loan that stayed at 100 lux to its end:

```budget
today 2027-12-11
correct quilt lyon-extra 2027-11-11 to 2027-11-19 0 lux 8 hours
correct quilt lyon 2027-11-11 to 2027-12-10 100 lux 8 hours
```

```output
line 20: corrected quilt loan lyon-extra
line 21: corrected quilt loan lyon, OVER THE ALLOWANCE: 2026-12-11 to 2027-12-10 has 26,880 lux-hours, 11,880 too many
```

## The lines of a file

| Line | What it does |
|-|-|
| `today DATE` | Sets the first day whose lights haven't been on yet. It comes first, and can't move backward. |
| `object NAME N lux-hours per N days` | Gives an object its allowance and window length. |
| `record OBJECT display LABEL DATE to DATE N lux N hours` | Records a display that ended before today, and flags it if a window is over the allowance. Write `loan` in place of `display` for a loan. |
| `reserve OBJECT... display LABEL DATE to DATE N lux N hours` | Books a display or a `loan` that begins today or later, for all of the objects or for none. |
| `try OBJECT... display LABEL DATE to DATE N lux N hours` | Says whether that would fit each object, and if not, what would. It books nothing. |
| `cancel OBJECT LABEL` | Cancels a reservation from today on. Its days before today still count. **After closing time, move `today` on first,** or that day's light is freed though it has fallen. |
| `change OBJECT LABEL DATE to DATE N lux N hours` | Gives a reservation with days left these dates and lights, if they fit. Otherwise it stays as it was. |
| `correct OBJECT LABEL DATE to DATE N lux N hours` | Replaces the dates and lights of a display or loan that ended before today, and flags it like a record. The new dates have to end before today too. |
| `allowance OBJECT N lux-hours per N days` | Gives an object a new allowance and window length. Every later line judges all of its light by them, past light too. |
| `list OBJECT` | Prints the object's displays and loans, by their first day, and then those that are at risk today. |

- Both dates are included, and the hours are for each day. Lux and hours may have two decimal
  places, and an allowance four. Write a number without commas, and with a point for decimals.
- A point always begins the decimals. So `7.30 hours` is 7.3 hours, not seven and a half, and
  `15.000 lux-hours` is fifteen, not fifteen thousand.
- A name or a label is one word. No two of an object's displays and loans may share a label.
- Names and labels are compared exactly, so `Quilt` and `quilt` get two budgets.
- No object may be named twice in a `reserve` or a `try`.
- Blank lines, and lines that begin with `#`, are skipped.
- Lines end with LF or CR LF. Any other kind of line break inside a line is an error, even in a
  comment.

## Exit codes

It exits with 0 if all went well, and with 1 if a booking or a change was refused, a record or a
correction was flagged, or a reservation was at risk. A try that's too much doesn't count. If the
file can't be read or a line makes no sense, it prints only that error and exits with 2. It exits
with 3 if its output was lost, or quietly with 141 if its reader went away.

## The library

Start from a Collection (src/collection.stet), or from a Budget (src/budget.stet) for a single
object. lightbudget.stet lists the library's types, and it uses no files and no clock. In your own
project, run `stet add DIR museum/lightbudget`, where DIR is this folder, and then write:

```stet
import time { Date }
import museum/lightbudget { Allowance, Collection, Entry, Lighting, Period, Refusal }

fn main() {
  var museum = Collection.new(Date { year: 2027, month: 1, day: 6 })
  museum.add_object("quilt", Allowance { lux_hours: 15_000, window_days: 365 })

  first = Date { year: 2027, month: 3, day: 1 }
  last = Date { year: 2027, month: 4, day: 30 }
  period = Period.between(first, last) else panic("those dates are in order")
  loan = Entry { label: "lyon", kind: :loan, lighting: Lighting { period, lux: 50, hours: 8 } }

  // Prints "2026-05-01 to 2027-04-30 is 9,400 lux-hours over".
  museum.reserve("quilt", loan) catch Refusal(refusal) {
    Console.print("{refusal.worst.window.period()} is {refusal.worst.excess} lux-hours over")
  }
}
```

A Collection also has `record`, `cancel`, `correct`, `change_allowance` and `advance_to`. After a
record, a correction or a new allowance, call `museum.at_risk("quilt")`, which returns a `Risk` for
each reservation at risk. A request that makes no sense, such as one for an unknown object, fails
with a `Mistake` or a `CollectionMistake`.

`museum.ask(["quilt", "lace"], loan)` books nothing, and returns a `Judgment` for each object, with
`Offers` if any doesn't fit. Each offer is a `Lighting`, or none.
`museum.reserve_together(["quilt", "lace"], loan)` books them all, or fails with an
`ExhibitionRefusal`, which has the worst window of each that doesn't fit.

`museum.change("quilt", "lyon", lighting)` gives a reservation a new `Lighting`, such as an offer,
or fails with a `Refusal`. For a lone Budget, it's `budget.change("lyon", lighting, today)`.

A lone Budget takes `today` with each request. It remembers the latest, even from a request that
failed, and rejects an earlier one with `Mistake.today_goes_back`. Its `at_risk(today)` and
`ask(entry, today)` reject an earlier date too, but only read, so they don't remember a later one.

## How long it takes

Far-off last days and long windows don't slow it down, so a permanent display can be booked until
9999-12-31. A million bookings, spread over many objects, take a few seconds. What takes longer is
many thousands of entries for one object: a century of daily records takes about half a minute.

## What's proved

These hold for a Collection and for a lone Budget, in every call that returns. They take it that the
object exists and that today hasn't gone backward, since any other request is a mistake. An entry is
a display or a loan, and light always means lux-hours. A window's light is the exact sum over its
own days, from past and promised entries alike, as last corrected. They hold however far off a last
day is and however long the window.

Reserving:

- A reservation with a new label and no day before today is accepted exactly when every window that
  it touches would be within the allowance then in force. Otherwise it's refused, with the worst of
  those windows and its exact excess.
- After a reservation, every window is within the allowance or has gained no light.
- An exhibition in a Collection is booked exactly when it names one or more objects, each once, and
  each would accept it alone. Then each gains just that entry. Otherwise nothing changes, and a
  refusal gives the worst window of just the objects that don't fit, in the order named.

Canceling and changing:

- A cancel succeeds exactly when the reservation has a day left. It frees just that reservation's
  light from today on, and returns those days. It keeps every other entry, and the light on every
  earlier day. A show that hadn't begun gives up its label. One that had keeps it, and only its last
  day changes.
- A change is a mistake exactly when the label is unknown, the show has ended, its first or last day
  is moved to before today, or the show has begun and is given another first day, lux or hours.
- Any other change is accepted exactly when every window that its new days touch, from today on,
  would be within the allowance. Otherwise it's refused, with the worst of those windows and its
  exact excess.
- A change replaces just that entry's dates and lights. The entry keeps its label, its kind and its
  order of entry, and straight afterward it isn't at risk (proved.stet). Each day before today keeps
  its light.

Records, corrections and new allowances:

- A record is accepted exactly when it has a new label and ends before today. It leaves the other
  entries alone.
- A correction succeeds exactly when the entry exists, and both its old and its new dates end before
  today. It replaces just that entry's dates and lights, and keeps its label, its kind and its order
  of entry. No day from today on gains or loses light.
- A record or a correction returns the worst window that its dates touch, exactly when that's over
  the allowance.
- A new allowance is always accepted, and keeps every entry.
- Any of these three can leave a reservation at risk: its days from today on touch a window that's
  over the allowance. `at_risk` returns just those reservations. Each comes with the worst such
  window, the earliest if several tie, and its exact excess.

Asking:

- A try changes nothing. It's answered exactly when it names one or more objects, each once, no day
  is before today, and for each object the label is new or is that of a reservation with days left.
- Each object is judged as if any reservation with that label had just been canceled. It gets the
  exact light that it would have to spare, or the window that a refusal would name.
- There are offers exactly when some object doesn't fit. Each changes only its one thing, as little
  as it can, and fits every object. It's none only if no change of that kind would fit. Turning the
  lights off isn't offered, so the least is 0.01 lux or 0.01 hours.
- Whatever is said to fit, or is offered, is accepted if it's reserved next under a free label,
  after canceling what it replaces. If it replaces a reservation that hasn't begun, it's also
  accepted as a change to that (proved.stet).

Always:

- A refusal or a mistake changes no entry or allowance, and a request changes no object that it
  doesn't name.
- Today never moves backward. A Collection can be advanced to any date from its today on. A lone
  Budget rejects a date that's earlier than the latest it was given, but doesn't remember those
  given to `ask` or `at_risk`. So a cancel can still be dated before one of those, and free days
  that have been lit.
- No method adds light from today on to a window that's then over the allowance. Only a correction
  takes light from a day before today, only `change_allowance` changes an allowance, and only a
  cancel, a change or a correction drops or alters an entry. A method that's added later has to
  prove this too.
- A show that has begun keeps just the same days before today, with the same lux and the same hours,
  through every method but a correction.

Dates:

- `Period.between` gives just the days from the first date to the last, or none exactly when they're
  in the wrong order. The period prints as those two dates.
- `Window.period` gives just the window's days that are on the calendar, and they hold all of its
  light.
- Neither function can panic.

The proofs stop at the library, which has no clock and so has to trust the `today` that it's given.
They take the calendar from Stet's standard library. They're about one run of a file, and can't
compare it with a run from before the file was edited.

## What's only tested

- Which mistake a senseless request is given.
- How long an answer takes. Each kind of request is run under a limit on its work, with dates from
  the whole calendar and windows of any length.
- The order of the reservations at risk, and that each is named only once.
- That entries with the same first day keep their order when another is canceled.
- All of the command: reading the file, passing each line to the library, asking what's at risk
  after the right lines, wording the answers, printing amounts, and the exit codes.

A day-by-day model (src/model/) checks a Collection, a lone Budget and the command's whole
output and exit code, on generated histories. These have up to three objects, fractional amounts,
changes, corrections, new allowances, tries, exhibitions, dates that go backward, and windows of up
to ten days. The offers are also compared with a search of every candidate, near both ends of the
calendar too. The tests also run some large files, and this page's season.txt.

Overflow, indexes and types' ranges that the compiler can't rule out are checked at run time.

## Working on the code

[src/README.md](src/README.md) is a guide to the code, its claims and its tests. `stet prove` proves
the claims, and `stet test --scripts` runs the tests.

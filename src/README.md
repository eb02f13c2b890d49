# A guide to the code

In the command, main.stet reads the file, statement.stet parses each line, and journal.stet carries
it out and words the answer. The rest is the library. collection.stet holds a Budget for each
object, budget.stet has the requests, and light.stet defines the quantities and what the light in a
window means.

## The search

Requests ask the search two questions. There may be millions of windows, so both answers are worked
out from a few slopes.

    lightings -> bends -> slopes -+-> worst window -> it fits, or is over by so much
                                  +-> rooms, split by standing -> offers

**Bends and slopes (slopes.stet).** Slide a window on by a day, and it gains one day's light and
loses another's. That net gain changes only when an edge of the window passes the first or last day
of a lighting. Such a place is a *bend*, and each lighting makes four. The windows from one bend to
the next are a *slope*, along which the light rises or falls evenly.

### Does it fit?

**The worst window (windows.stet).** A slope has its most light at one of its ends, so only the ends
are compared. Where there are few days and many lightings, sorting the bends would cost more than
visiting each day, so `worst_window` does that instead. Both ways are proved to give the same window.

**The verdict (overruns.stet).** `fit_of` compares that window with the allowance, which gives what's
to spare or the excess. `worst_overruns` judges many reservations at once, to find those at risk.

### If not, what would?

**Rooms (rooms.stet).** Searching again for each possible offer would be slow. So `rooms_beside`
takes the slopes of the object's other light once, and turns them into a short list of limits. A
*room* is a run of windows, and the most of the allowance that any of them has left. An offer fits
exactly when every room allows it.

**Standings (rooms.stet).** A level slope is one room, since its windows all have the same amount
left. Any other slope gets two: the whole run, held to what its roomier end has left, and the one
window at its tighter end. Those two speak for every window between only if both ends have the same
*standing*, which says where a window lies beside the show that was asked for, and whether it has
room for it. A slope whose ends stand differently is halved until they don't.

**Offers (offers.stet).** Each room caps the show's last day, its lux and its hours, and may block a
run of opening days. Over all the rooms of all the objects, the lowest caps are the `shorter`,
`dimmer` and `fewer hours` offers, and the first opening that isn't blocked is `later`.

## The claims

Each function's claims are at the top of its body. terms/ defines the terms of those about a Budget,
and proofs/ has the lemmas of the search and of a Budget. Rules about several requests in a row are
in ../proved.stet.

A spec function may look like a copy of the code that it checks, as `may_become` does of
`check_change`, and `touches` of `shares_a_day`. So may the model's sums and wording. Don't merge
them, or one slip would change both.

Other projects can use every `pub` method of a type in ../lightbudget.stet, even a spec function. If
you rename one, keep its old name too, as terms/former_names.stet does.

## The tests

| Where | What it tests |
|-|-|
| NAME.tests, beside NAME.stet | That module. samples.tests has the values that they share. |
| speed.tests | That far dates and long windows don't slow a request. |
| examples/ | The command's answers to worked files, by kind of line, and to ../README.md's. |
| model/ | The library and the command against a day-by-day model, on generated histories. |
| ../test/ | The library as another project sees it, and the built command on large files. |

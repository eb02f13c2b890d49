# Notes

## Rules that must always hold
1. No booking or change takes my object over the allowance then in force, counting the corrected
   light, in any stretch of consecutive days, including those that reach forward into a loan that's
   already promised. Nothing else puts light on today or a later day.
2. A booking or a change is accepted exactly when every window that its new days touch, from today
   on, would then be within the allowance. So it may land exactly on the limit, a change may be
   refused though it asks for less light than before, and what I've just changed isn't at risk.
3. A display counts toward a window only for its days inside that window, and nothing is rounded.
   However far off the last day and however long the window, I get the same worst window, exact
   excess and offers as a count of every day would give, without waiting for one.
4. A booking or a change that isn't accepted leaves every reservation as it was. A refusal names the
   worst window that the new days touch, from today on, and its exact excess.
5. Light that has fallen on my object changes only by a correction that names that display or loan.
   Otherwise each of its past days keeps its lux and its hours, even at 0 lux or 0 hours.
6. A cancel, a change or a correction touches no other booking or object, and a new allowance drops
   or alters no booking. A cancel frees the booking's remaining light. A change keeps its label, its
   kind and its order of entry.
7. After a record, a correction or a new allowance, and in a `list`, I'm told of exactly those
   reservations whose days from today on touch a window that's over.
8. An exhibition is booked for all of its objects or for none.
9. Whatever a try says fits, or offers, is accepted if I reserve it next, under a free label, after
   canceling what it replaces. So is a change to it, if what it replaces hasn't begun. Each offer is
   the best of its kind, and `none` means that none exists.
10. Asking changes no reservation and no later answer.

## Other rules

### Counting light
- Loans and displays count alike. The word only tells staff which is which.
- Two displays of one object may share a day, and their light adds up. Nothing checks that the
  object can be in both places, or that a day has only 24 hours.
- A window is from 1 to 3,652,425 days, which is the calendar from year 0 to year 9999. One that
  runs off the calendar is named by its days on it.
- In every answer, the worst of several windows that tie is the earliest.
- A show at 0 lux or 0 hours is judged like any other. If it touches a window that's over, a booking
  is refused, a try is too much, and a reservation is at risk.

### Requests
- A display that's already running is entered as a record up to yesterday and a reservation from
  today, with two labels.
- A display that was cut short by a cancel has ended, and can be corrected at once.
- A correction may raise or lower the light. It can't remove an entry or free its label, so one that
  never took place is corrected to 0 lux.
- A change to the same dates and lights is judged like any other, so it's refused if the reservation
  is at risk.
- A new allowance has the same limits as an object's first. It flags no window that's wholly past.
- A try rescues a reservation by its label alone, even if it says `display` where that said `loan`.
  Its answer has the try's word.
- In `list`, entries with the same first day are in the order that they were entered, even after a
  correction or a change.

### Which mistake is reported
- If a change to a show that has begun is wrong in two ways, it's told to write the first day and
  lights as booked before it's told that a day is in the past.
- In a line with several objects, a mistake about any of them outranks a refusal of another. An
  object that's unknown or named twice is reported before a mistake in the dates or the label.

### Reading and printing
- The objects of a `reserve` or a `try` are all the words before its last nine.
- A number with too many decimal places is rejected, and never rounded. Zeros count, so `1.500 lux`
  is rejected.
- `day` and `hour` may be written for `days` and `hours`. An allowance is always written with
  `lux-hours`, though exactly one prints as `1 lux-hour`, like `1 hour`.
- A control character in a name or a label is printed as U+FFFD.

### The library
- A Budget that's copied out of a Collection knows only the date of that object's last request, so
  the copy accepts a backdated cancel. Asking, and an exhibition that wasn't booked, don't count as
  requests. Nothing that's done to the copy reaches the Collection.

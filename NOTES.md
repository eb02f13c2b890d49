# Notes

## Open questions about the spec
None. The owner has settled those in REVIEWS.md.

## Rules that must always hold
1. No booking takes my object over the allowance then in force, counting the corrected light, in any
   stretch of consecutive days, including those that reach forward into a loan that's already
   promised.
2. A booking that fits is accepted, even if it lands exactly on the limit.
3. A display counts toward a window only for its days inside that window, and nothing is rounded.
4. A refusal, or a change that isn't accepted, leaves every reservation as it was.
5. A refusal names the worst window that the booking touches, and its exact excess. For a change,
   that's the worst that its new days touch from today on.
6. Light that has fallen on my object changes only by a correction that names that display or loan,
   and no correction or new allowance drops or alters any other.
7. Canceling frees that booking's remaining light, and touches no other booking or object.
8. After a record, a correction or a new allowance, and in a `list`, I'm told of exactly those
   reservations whose days from today on touch a window that's over.
9. Neither a correction nor a new allowance puts unchecked light on today or a later day.
10. Whatever a try says fits, or offers, is accepted if I reserve it next, under a free label, after
    canceling what it replaces. So is a change to it, if what it replaces hasn't begun. Each offer
    is the best of its kind, and `none` means that none exists.
11. An exhibition is booked for all of its objects or for none.
12. Asking changes no reservation and no later answer.
13. A change fits exactly when every window that its new days touch, from today on, would then be
    within the allowance, even if it asks for less light than before.
14. A reservation that I've just changed isn't at risk.
15. A change touches no other booking or object. The reservation keeps its label, its kind and its
    order of entry.
16. A change leaves every past day of a show with the lux and the hours that it had, even at 0 lux
    or 0 hours.
17. However far off the last day and however long the window, I get the same worst window, exact
    excess and offers as a count of every day would give, without waiting for one.

## Other rules
- Loans and displays count alike. The word only tells staff which is which.
- Today is future. It can be reserved or canceled, and can't be recorded or corrected. Someone who
  cancels after closing time should move today on first.
- A past display that was over the allowance is recorded anyway, since the light has already fallen.
  No new booking may touch a window that's over, not even one at 0 lux.
- Of several windows that tie, the worst is the earliest.
- A display that's already running is entered as a record up to yesterday and a reservation from
  today, with two labels.
- A display that has ended can't be canceled. One that was cut short by a cancel has ended, and can
  be corrected at once.
- A correction may raise or lower the light. It can't remove an entry or free its label, so one that
  never took place is corrected to 0 lux.
- In `list`, entries with the same first day are in the order that they were entered, even after a
  correction or a change.
- A reservation that opens today hasn't begun, so all of it can be changed.
- If a change to a show that has begun is wrong in two ways, it's told to write the first day and
  lights as booked before it's told that a day is in the past.
- A change to the same dates and lights is judged like any other, so it's refused if the reservation
  is at risk.
- A new allowance has the same limits as an object's first. It flags no window that's wholly past.
- A reservation that's exactly on the limit isn't at risk. One at 0 lux can be.
- Two displays of one object may share a day, and their light adds up. Nothing checks that the
  object can be in both places, or that a day has only 24 hours.
- A refused booking doesn't take its label, so it can be tried again, and canceling, changing or
  correcting it is a mistake. Canceling before the first day frees the label. Canceling later keeps
  it, for the days shown.
- A try rescues a reservation by its label alone, even if it says `display` where that said `loan`.
  Its answer has the try's word.
- In a try of several objects, some may be rescued while the label is new to the others.
- A try at 0 lux or 0 hours is too much if it touches a window that's over, as a booking would be.
- In a line with several objects, a mistake about any of them outranks a refusal of another. An
  object that's unknown or named twice is reported before a mistake in the dates or the label.
- The objects of a `reserve` or a `try` are all the words before its last nine.
- In the library, asking about or booking an empty list of objects is a mistake.
- A `today` that's mistyped as too late can't be taken back, in a Collection or a lone Budget.
- A Budget that's copied out of a Collection knows only the date of that object's last request, so
  the copy accepts a backdated cancel. Asking, and an exhibition that wasn't booked, don't count as
  requests. Nothing that's done to the copy reaches the Collection.
- Names and labels are compared exactly, so `Quilt` and `quilt` are two objects.
- A window is from 1 to 3,652,425 days, which is the calendar from year 0 to year 9999. One that
  runs off the calendar is named by its days on it.
- A number with too many decimal places is rejected, and never rounded. Zeros count, so `1.500 lux`
  is rejected. An allowance may have four, so `15.000 lux-hours` is fifteen.
- `day` and `hour` may be written for `days` and `hours`. An allowance is always written with
  `lux-hours`, though exactly one prints as `1 lux-hour`, like `1 hour`.
- A control character in a name or a label is printed as U+FFFD.

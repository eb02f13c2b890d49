# Notes

## Open questions about the spec
- **How should a record be corrected, or an allowance changed?** Today that takes an edit of its line,
  and the file doesn't say which bookings were once accepted. So the edit can refuse a loan that has
  already taken place, whose light then stops counting, **against rule 6**. Lengthening a record by
  five days was enough for a later show to be accepted at 26,000 lux-hours of 15,000. README.md warns
  of it. The alternative is new kinds of line that amend a record or an allowance from today on.
- **What if a past display was over the allowance?** It's recorded anyway, since the light has
  already fallen, and the answer names the worst window. Reservations in that window stay, for staff
  to decide on. No new booking may touch the window, not even one at 0 lux.
- **Should a late record name the reservations that it puts over?** It names only its worst window,
  which may be wholly in the past. So a promised loan can go over the allowance with no word about
  that loan. The alternative is to list each one.
- **How is a display entered that's already running?** As a record up to yesterday and a reservation
  from today, with two labels. The alternative is one line that's split for you.
- **Can a display be canceled once it has begun?** Only its remaining days can. The days before
  today still count, and a display that has ended can't be canceled.
- **Is today past or future?** Future: it's the first day whose lights haven't been on yet. It can be
  reserved or canceled, and can't be recorded. Someone who cancels after closing time should move
  today on first.
- **Does a lone Budget remember the date of a request that failed?** Yes. It rejects any `today`
  before the latest that it has been given, so a cancel that came too late can't be tried again with
  an earlier date. The cost is that a `today` mistyped as too late can't be taken back, just as in a
  Collection. The alternative is to keep only the dates of requests that succeed.
- **Should a Budget that's copied out of a Collection know the Collection's today?** It knows only the
  date of that object's last request, so the copy accepts a backdated cancel of a display that has
  since ended. Nothing that's done to the copy reaches the Collection. The alternative is to tell
  every object each new date, which takes time for each object.
- **May two displays of one object share a day?** Yes, as with a gallery by day and a reception that
  evening. Their light adds up. Nothing checks that the object can be in both places, or that a
  day has only 24 hours. So recording a show that was also reserved counts it twice.
- **Are windows of thousands of years needed, as a lifetime cap?** They work, but a request takes
  about 60 ms at the longest window, against a quarter of a millisecond at a century. The
  alternative is a search that visits only the days on which the light changes.
- **Which window is the worst if several tie?** The earliest.

## Rules that must always hold
1. No booking takes my object over its allowance in any stretch of consecutive days, including
   those that reach forward into a loan that's already promised.
2. A booking that fits is accepted, even if it lands exactly on the limit.
3. A display counts toward a window only for its days inside that window, and nothing is rounded.
4. A refusal leaves every reservation as it was.
5. A refusal names the worst window that the booking touches, and its exact excess.
6. Light that has already fallen on my object is never forgotten.
7. Canceling frees that booking's remaining light, and touches no other booking or object.

## Other rules
- Loans and displays count alike. The word only tells staff which is which.
- An object's allowance can't be changed, and a record can't be withdrawn, except by editing the
  file. README.md says how to do that safely.
- A refused booking doesn't take its label, so it can be tried again, and canceling it is a mistake.
  Canceling before the first day frees the label. Canceling later keeps it, for the days shown.
- Names and labels are compared exactly, so `Quilt` and `quilt` are two objects.
- A window is from 1 to 3,652,425 days, which is the calendar from year 0 to year 9999. One that
  runs off the calendar is named by its days on it.
- A number with too many decimal places is rejected, and never rounded. Zeros count, so `1.500 lux`
  is rejected. An allowance may have four, so `15.000 lux-hours` is fifteen.
- `day` and `hour` may be written for `days` and `hours`.
- A control character in a name or a label is printed as U+FFFD.

# Notes

## What must always hold
1. A prompt that I never saw never costs me a deferral.
2. My laptop restarts only after a whole countdown. That comes at a time that I booked, or else once
   it's overdue and I've had a whole final warning and all of my deferrals. However many emergencies
   come, that's at least one whole deferral.
3. When my laptop comes back from a long absence, I get my whole warning period before any
   countdown. If I've seen no prompt for a day, I get a whole final warning before any countdown
   that I didn't book, even if my laptop kept reporting.
4. My laptop isn't prompted or told to restart while it says that I'm presenting, or while it lists
   no update awaiting a restart.
5. My laptop isn't told to restart while it lists an update as still installing, unless it has
   listed one for 24 hours without a break.
6. One restart clears every update that was already installed.
7. A restart's deadline never moves later, and an urgent restart stays urgent, even if its update is
   replaced or the laptop is handed over. Leaving updates off the list for less than a day neither
   ends the restart nor gives a deferral back.
8. An emergency changes my restart only once my laptop has listed its update as awaiting that
   restart.
9. Once my restart is urgent, I can begin at most one deferral, and its booked time is never more
   than 10 hours after its first booking was made.
10. Once my restart is due, long absences renew my time to book at most once between handovers.
11. The times that I'm offered can still be booked 15 minutes later, if nothing else has changed,
    and a prompt's `seconds_left` is right to the second.
12. Only a laptop and its present owner can book its restart or spend that owner's deferrals, and
    only administrators can see it besides. Only I and my laptops learn anything of my preferences.
    Administrators are trusted to issue passwords and keys.
13. No administrator can shut out themselves or a later one, so there's always one left.

## Other rules
These are the rules that neither SPEC.md nor README.md gives.

**Deadlines**
- Deadlines go by the server's clock. Only the offset of a laptop's `local_time` is used.
- While a laptop lists no update awaiting a restart, the restart has empty `updates`, and its owner
  can book, cancel and defer. It ends at a new boot, or at a report that still lists none 24 hours
  or more after the first of an unbroken run of them. Silence neither ends it nor breaks the run.

**What holds a restart back**
- If several things hold it back, the reason is the first of `presenting`, `low_battery`,
  `no_installed_updates` and `installing`.
- An install holds back reminders until the deadline, and a countdown from the booked time or once
  a final warning has run out. Requests and final warnings don't wait for it.
- Both waits end 24 hours after the first of an unbroken run of reports that list any update as
  still installing. Prompts and `reason` are then as if nothing were. Neither silence nor a new
  boot breaks the run.
- An update that never finishes installing is never overdue, and administrators see only that
  it's holding back an overdue laptop's countdown.

**Time that counts**
- More than 10 minutes between reports counts as sleep, and pauses a prompt's time.
- A countdown goes back to its start after more than 90 seconds between reports, when anything holds
  it back, or (unless it was booked) at a report that it isn't displayed.
- A prompt is seen at a report that says it's displayed while nothing holds it back. At a report 24
  hours or more after that, even one that says `displayed`, a request or a final warning keeps its
  number and gets its whole time back, and an unbooked countdown gives way to a new final warning.
  A choice in that report counts. Until a countdown has been seen, those 24 hours count from when
  its final warning last was.
- A laptop's first report counts as a return from a long absence.
- A long absence closes every earlier prompt, so a choice in the report that ends it doesn't count.

**Deferrals**
- Deferring a displayed request costs a deferral, even during a presentation.
- An employee can't defer before the deadline, during another deferral, or while a time is booked.

**Bookings**
- Booking is free, and stops any prompt or countdown. If it's cancelled or lapses, a final warning
  starts from the beginning.
- The 24 hours for booking count from the deadline, or from the first booking since they were last
  renewed if that's later. Moving or cancelling a booking doesn't renew them.
- A long absence that ends before the deadline renews them. Once the restart is due, only one does:
  the first to end with a booking made since they were last renewed. That goes by whether it was due
  before the report, so a report that makes it urgent doesn't use up the one.
- No time in the 2 hours after a return can be booked, and an earlier booking for then is dropped.
  A booking at least 2 hours after the return outlasts the absence, and needs no final warning.
- While a laptop's last report is 24 hours old or more, a time less than 2 hours off is `too_soon`.
- A booking is dropped, and never moved, if its countdown isn't under way within 30 minutes, or if
  a report leaves it past the latest time, as a more urgent update or an emergency can.
- A `booked` answer is refused as `outdated` if its prompt was never sent, or was sent before the
  latest booking, cancellation on the web, long absence or handover, or for an earlier restart. It
  isn't refused if its time is the one that's booked already. Of several in a report, the newest
  counts.
- Once the laptop has been told to restart, its owner's account can't book or cancel, and
  `bookable` and `suggested_time` are null.
- `bookable` has just the times that can be booked throughout the next 15 minutes, if no report or
  booking comes. A sooner time is accepted if the rules above allow it.
- The suggestion is the first preferred time in `bookable`, or null if there's none. It uses the
  laptop's latest offset. Until preferences are stated, they're 12:30 and 17:30 on any day.

**Emergencies**
- A restart becomes urgent even while it's held back, and before that report's answers count. If
  several emergencies match, it takes the oldest. An open request, final warning or countdown
  carries on.
- It keeps an earlier deadline. A deferral that's running keeps its whole length, and is the last.
- It becomes urgent only once, and the laptop's next restart starts afresh.
- Its 10 hours for booking apply besides the usual 24, and nothing renews them. A booking that
  outlasts the report that makes it urgent counts as the first, made then, for the 10 hours but not
  for the 24. One that the report drops, for any reason, doesn't count.
- When the restart of a laptop that's listed as `awaiting_restart` ends, the report that ended it
  decides its status.

**Handovers**
- A handover closes even a countdown that has finished, and an answer to an earlier prompt costs no
  deferral.
- It renews the 24 hours for booking, and lets one more long absence renew them. Once an urgent
  restart's 10 hours are over, a new owner can defer but can't book.
- A new owner has 3 deferrals, or 1 if the restart is urgent, and isn't covered by one that's
  running. Someone who gets a laptop back during the same restart has the rest of any that they had
  running. If it has become urgent since, they have at most one left, as usual.
- A deferral, booking or cancellation that's repeated under its `idempotency-key` gets 404 once the
  laptop is no longer the caller's, whether it was handed over or removed.

**If the server's clock is set back**
- A report that comes at an earlier time than the last counts as a return from a long absence. Until
  then no time is `too_soon` on that account, though that report may drop the booking.
- What would then lie in the future counts from the next report: the start of a run of installs or
  of empty lists, a first booking, and an urgent restart's deadline. A deferral lasts at most 4
  hours from that report, and a booking that's then past the latest time is dropped.
- So an urgent restart stays overdue, with the same `since`. Any other isn't due until the clock
  reaches its deadline again.
- Which emergency is oldest, and whether a laptop has reported since one was declared, go by the
  order in which they were saved, and not by the clock.

**Data that an earlier release saved**
- Where a laptop has no record of when its prompt was seen, when its install began or how it stood
  in an emergency, each counts from its last report. A restart with no record of a renewal hasn't
  had its one.
- Administrators who were saved before their order was kept count as added together, so none of
  them can shut out another.

**People and limits**
- Nobody can be removed while they have a laptop. That refusal, 409 `has_laptops`, comes before 403
  `outranked` where both apply.
- A laptop's new key ends its old one and starts its `sequence` again. It keeps its restart.
- A report may have 500 updates and 50 answers, one for each prompt, in at most 1 MiB. A laptop's
  name, a `boot` and an update's id may have 200 bytes, and an employee's name 64. Preferences have
  1 to 7 days and 1 to 48 times.

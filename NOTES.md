# Notes

## Open questions
- **Which refusal comes first for an administrator who has a laptop and can't be removed anyway?**
  The ticket has `has_laptops` apply as to anyone, and removing oneself or a later administrator
  still be `outranked`. Where both apply, I keep today's answer, which is 409 `has_laptops`.

## What must always hold
1. A prompt that I never saw never costs me a deferral.
2. When my laptop comes back from a long absence, I get my whole warning period before any
   countdown.
3. No countdown starts, and no restart happens, while my laptop says that I'm presenting.
4. One restart clears every update that was already installed.
5. My laptop only restarts after a whole countdown, and only at a time that I booked, or once it's
   overdue and I've had all of my deferrals (an urgent restart may have fewer) and a final warning.
6. Only I and my laptop can book its restart or spend my deferrals, and only administrators can see
   it besides. Only I and my laptops learn anything of my preferences. Administrators are trusted to
   issue passwords and keys, though with those they could act as me or my laptop.
7. The times that I'm offered can still be booked 15 minutes later, if nothing else has changed, and
   a prompt's `seconds_left` is right to the second.
8. If I've seen no prompt for a day, I get a whole final warning before any countdown that I didn't
   book, whether or not my laptop kept reporting.
9. Leaving updates off the list for less than a day never moves my deadline later or gives a
   deferral back.
10. My laptop is never prompted or told to restart while it lists no update awaiting a restart.
11. An emergency changes my restart only once my laptop has listed its update as awaiting that
    restart.
12. However many emergencies come, I get at least one whole deferral, a whole final warning and a
    whole countdown before a restart that I didn't book.
13. Once my restart is urgent, I can begin at most one deferral, and its booked time is never more
    than 10 hours after its first booking was made.
14. A handover never moves a restart's deadline later, or stops it being urgent.
15. Once my laptop is someone else's, my account can't see it or change it, unless as an
    administrator.
16. My laptop isn't told to restart while it lists an update as still installing, unless it has
    listed one for 24 hours without a break.
17. No administrator can shut out themselves or a later one, so there's always one left.
18. Once my restart is due, long absences renew my time to book at most once between handovers.

## Other rules
**Deadlines**
- The numbers are constants in src/policy.stet, which an administrator can't change at run time.
- There's no hard stop. A laptop that always says it's presenting, or never displays a prompt, is
  never forced to restart. It stays on the overdue list, with that reason. Nor is one that's never
  open for long enough between long absences to finish a final warning, one that reports too seldom
  for a prompt's time to run, or one whose breaks between installs are too short for a countdown.
- Deadlines go by the server's clock. Only the offset of a laptop's `local_time` is used, and
  laptops don't report a time zone.
- A restart's deadline never moves later, even if the update that set it is replaced.
- If a report in the same boot lists no update awaiting a restart, the restart stays, with empty
  `updates`. It's held back just as by a low battery, and `no_installed_updates` ranks just after
  `low_battery`. Its owner can still book, cancel and defer.
- That restart ends at a new boot, or at a report that still lists none 24 hours or more after the
  first of an unbroken run of them. Silence neither ends it nor breaks the run.
- Until the deadline, reminders wait while another update is still installing, so that one restart
  does for both. Requests and final warnings don't wait.
- Countdowns wait too, even if booked or urgent. From the booked time, or once a final warning has
  run out, the restart is held back just as by a low battery, and `installing` ranks just after
  `no_installed_updates`.
- Both waits end 24 hours after the first of an unbroken run of reports that list any update as
  still installing. Prompts and `reason` are then as if nothing were. Neither silence nor a new
  boot breaks the run, and one whose start wasn't saved counts from the laptop's last report.
- If the server's clock is set back to before either kind of run began, it counts from the next
  report.
- An update that never finishes installing is never overdue, and administrators see only that
  it's holding back an overdue laptop's countdown.

**Time that counts**
- More than 10 minutes between reports counts as sleep, and pauses a prompt's time. So a laptop that
  reports less often than that never reaches a countdown.
- A countdown goes back to its start after more than 90 seconds between reports, a presentation, a
  low battery, a report with no update awaiting a restart, a wait for an install, or (unless it was
  booked) a report that it isn't displayed.
- A prompt is seen at a report that says it's displayed while nothing holds it back. At a report 24
  hours or more after that, even one that says `displayed`, a request or a final warning keeps its
  number and gets its whole time back, and an unbooked countdown gives way to a new final warning.
  A choice in that report counts. No deadline, deferral, booking or booking limit changes.
- Until a countdown has been seen, those 24 hours count from when its final warning last was.
- If a saved laptop has no record of when its prompt was seen, that counts from its last report.
- A laptop's first report counts as a return from a long absence. So does one that comes after the
  server's clock was set back. A long absence doesn't give deferrals back.
- A long absence closes every earlier prompt, so a choice in the report that ends it doesn't count.

**Deferrals**
- Deferring a displayed request costs a deferral, even during a presentation. So does ignoring one
  for its hour.
- An employee can't defer before the deadline, during another deferral, or while a time is booked.
- If the server's clock is set back, a deferral lasts at most 4 hours from the laptop's next report.

**Bookings**
- Booking is free, and stops any prompt or countdown. If it's cancelled or lapses, a final warning
  starts from the beginning.
- The latest time is 24 hours after the deadline, or after the first booking was made if that's
  later. Moving or cancelling a booking doesn't extend that. A handover renews those hours, and so
  does a long absence that ends before the deadline.
- Once the restart is due, only one long absence renews them: the first to end with a booking made
  since they were last renewed. Later ones leave the limit where it is. A handover allows one again,
  and a restart that was saved before this was counted hasn't had its one.
- That goes by whether the restart was due before the report that ends the absence, so a report
  that makes it urgent doesn't use up the one. If the server's clock is set back to before the
  deadline, a restart that isn't urgent isn't due.
- No time in the 2 hours after a return can be booked, and an earlier booking for then is dropped.
  A booking at least 2 hours after the return outlasts the absence, and needs no final warning.
- While a laptop's last report is 24 hours old or more, a time less than 2 hours off is `too_soon`.
  Setting the server's clock back adds no such refusal, though the next report may drop the booking.
- A booking is dropped, and never moved, if its countdown isn't under way within 30 minutes, or if
  it's past the latest time because a more urgent update came or the server's clock was set back.
- A `booked` answer is refused as `outdated` if its prompt was never sent, or was sent before the
  latest booking, cancellation on the web or long absence, or for an earlier restart. It isn't
  refused if its time is the one that's booked already. Of several in a report, the newest counts.
- Once the laptop has been told to restart, its owner's account can't book or cancel, and
  `bookable` and `suggested_time` are null.
- `bookable` has just the times that can be booked throughout the next 15 minutes, if no report or
  booking comes. A sooner time is accepted if the rules above allow it.
- The suggestion is the first preferred time in `bookable`, or null if there's none. It uses the
  laptop's latest offset. Until preferences are stated, they're 12:30 and 17:30 on any day.

**Emergencies**
- A restart becomes urgent at the first report that lists an open emergency's update as awaiting a
  restart, even if prompts are held back, and before that report's answers count. If several match,
  it takes the oldest. An open request, final warning or countdown carries on.
- It's then due, unless it was due earlier, and has at most one deferral left. If one is running,
  that keeps its whole length, and none is left.
- It becomes urgent only once, and stays so until it ends, even if its emergency is closed or its
  update leaves the list. The laptop's next restart starts afresh.
- Besides the usual limits, its latest time is 10 hours after its first booking was made. Moving,
  cancelling, a long absence and a handover don't renew those hours.
- A booking that's more than 10 hours off when the restart becomes urgent is dropped. One that
  outlasts that report counts as the first, made then, for the 10 hours but not for the usual 24.
  One that the report drops, for any reason, doesn't count.
- When the restart of a laptop that's listed as `awaiting_restart` ends, the report that ended it
  decides its status. A laptop that an earlier release saved starts from its last report.
- Which emergency is oldest, and whether a laptop has reported since one was declared, go by the
  order in which they were saved, whatever the server's clock said.
- If the server's clock is set back to before an urgent restart's deadline or first booking, that's
  taken to be at the next report. So it stays overdue, and a booking that's then more than 10 hours
  off is dropped. `since` doesn't change.

**Handovers**
- A handover drops the booking and closes the open prompt, even a countdown that has finished. An
  answer to an earlier prompt costs no deferral, and a `booked` one is refused as `outdated`.
- Each owner has their own deferrals: 3, or 1 if the restart is urgent. One that's running doesn't
  cover the next owner. They get their own final warning too, so the forced restart can come later
  than it would have, though the deadline stays.
- Once an urgent restart's 10 hours for booking are over, a new owner can defer but can't book.
- Someone who gets a laptop back during the same restart has the deferrals that they left, and the
  rest of one that's still running. If it has become urgent, they have at most one, as usual.
- A deferral, booking or cancellation that's repeated under its `idempotency-key` gets 404 once the
  laptop is no longer the caller's, whether it was handed over or removed.

**People and limits**
- Administrators make accounts and set their first passwords. Nobody can be removed while they have
  a laptop.
- Administrators who were saved before their order was kept count as added together, so none of
  them can shut out another.
- The log shows which administrator issued a password or a key.
- A laptop's new key ends its old one and starts its `sequence` again. Its pending restart stays.
- A report may have 500 updates and 50 answers, one for each prompt, in at most 1 MiB. A laptop's
  name, a `boot` and an update's id may have 200 bytes, and an employee's name 64.

# Notes

## Open questions
- **Should a choice count in the report that ends a long absence?** Today it doesn't. A prompt that
  goes unseen for a day keeps its number and can still be answered, but I took that to be about
  laptops that keep reporting. After 24 hours of silence, every earlier prompt is closed.
- **May an administrator act as an employee?** Today one can, which gets around rule 6. They can set
  the employee's password and sign in, or make a key for a laptop of theirs and report with it, and
  so book, defer and learn their preferences. The log shows who issued the password or key. To stop
  that, employees would have to set passwords by mail or single sign-on, and accept each new key.
- **Should deferring during a presentation be free?** Today it costs a deferral, since the person
  saw the request and gets their 4 hours, though they couldn't really have agreed to it.
- **Should laptops report their time zone?** With only an offset, a suggestion is an hour out across
  a change to or from summer time.
- **The spec gives no numbers.** The grace periods, the number and length of deferrals, the warning
  period and what counts as a long absence are my choices. They are constants in src/policy.stet,
  and an administrator can't change them at run time. Fewer deferrals would need an upgrade of the
  saved rows, which `stet check` insists on.
- **Consideration wins over the deadline.** A laptop that always says it's presenting, or never
  displays a prompt, is never forced to restart. It stays on the overdue list, with that reason.
  Should there be a hard stop? The spec's "never" and "always" seem to rule one out.
- **Does an ignored prompt use a deferral?** I took it that one does, after an hour on the screen.
  Otherwise nobody would ever reach a countdown.
- **Does a booking outlast a long absence?** It does, if it's at least a warning period after the
  laptop's return, so Friday's booking for Monday lunchtime holds. Its owner gets the countdown, but
  no final warning, since they chose the time.

## What must always hold
1. A prompt that I never saw never costs me a deferral.
2. When my laptop comes back from a long absence, I get my whole warning period before any
   countdown.
3. No countdown starts, and no restart happens, while my laptop says that I'm presenting.
4. One restart clears every update that was already installed.
5. My laptop only restarts after a whole countdown, and only at a time that I booked, or once it's
   overdue and I've had all of my deferrals and a final warning.
6. Only I and my laptop can book its restart or spend my deferrals, and only administrators can see
   it besides. Only I and my laptops learn anything of my preferences.
7. The times that I'm offered can still be booked 15 minutes later, if nothing else has changed, and
   a prompt's `seconds_left` is right to the second.
8. If I've seen no prompt for a day, I get a whole final warning before any countdown that I didn't
   book, whether or not my laptop kept reporting.
9. Leaving updates off the list for less than a day never moves my deadline later or gives a
   deferral back.
10. My laptop is never prompted or told to restart while it lists no update awaiting a restart.

## Other rules
**Deadlines**
- Deadlines go by the server's clock. Only the offset of a laptop's `local_time` is used.
- A restart's deadline never moves later, even if the update that set it is replaced.
- If a report in the same boot lists no update awaiting a restart, the restart stays, with empty
  `updates`. It's held back just as by a low battery, and `no_installed_updates` ranks just after
  `low_battery`. Its owner can still book, cancel and defer.
- That restart ends at a new boot, or at a report that still lists none 24 hours or more after the
  first of an unbroken run of them. Silence neither ends it nor breaks the run.
- Until the deadline, reminders wait while another update is still installing, so that one restart
  does for both. Requests and countdowns don't wait.
- That wait ends 24 hours after the first of an unbroken run of reports that list any update as
  still installing. Reminders and `reason` are then as if nothing were. Neither silence nor a new
  boot breaks the run, and one whose start wasn't saved counts from the laptop's last report.
- If the server's clock is set back to before either kind of run began, it counts from the next
  report.
- An update that never finishes installing is never overdue, and administrators don't see it.

**Time that counts**
- More than 10 minutes between reports counts as sleep, and pauses a prompt's time. So a laptop that
  reports less often than that never reaches a countdown.
- A countdown goes back to its start after more than 90 seconds between reports, a presentation, a
  low battery, a report with no update awaiting a restart, or (unless it was booked) a report that
  it isn't displayed.
- A prompt is seen at a report that says it's displayed while nothing holds it back. At a report 24
  hours or more after that, even one that says `displayed`, a request or a final warning keeps its
  number and gets its whole time back, and an unbooked countdown gives way to a new final warning.
  A choice in that report counts. No deadline, deferral, booking or booking limit changes.
- If a saved laptop has no record of when its prompt was seen, that counts from its last report.
- A laptop's first report counts as a return from a long absence. So does one that comes after the
  server's clock was set back. A long absence doesn't give deferrals back.

**Deferrals**
- An employee can't defer before the deadline, during another deferral, or while a time is booked.
- If the server's clock is set back, a deferral lasts at most 4 hours from the laptop's next report.

**Bookings**
- Booking is free, and stops any prompt or countdown. If it's cancelled or lapses, a final warning
  starts from the beginning.
- The latest time is 24 hours after the deadline, or after the first booking was made if that's
  later. Moving or cancelling a booking doesn't extend that, but a long absence does.
- No time in the 2 hours after a return can be booked, and an earlier booking for then is dropped.
- While a laptop's last report is 24 hours old or more, a time less than 2 hours off is `too_soon`.
- A booking is dropped, and never moved, if its countdown isn't under way within 30 minutes, or if
  it's past the latest time because a more urgent update came or the server's clock was set back.
- A `booked` answer is refused as `outdated` if its prompt was never sent, or was sent before the
  latest booking, cancellation on the web or long absence, or for an earlier restart. It isn't
  refused if its time is the one that's booked already. Of several in a report, the newest counts.
- Once the laptop has been told to restart, its owner's account can't book or cancel, and
  `bookable` and `suggested_time` are null.
- `bookable` has just the times that can be booked throughout the next 15 minutes, if no report or
  booking comes. A sooner time is accepted if the rules above allow it.
- The suggestion is the first preferred time in `bookable`, or null if there's none. It uses the
  laptop's latest offset. Until preferences are stated, they're 12:30 and 17:30 on any day.

**People and limits**
- Administrators make accounts and set their first passwords. An employee can't be removed while
  they have a laptop. To give a laptop to someone else, remove it and enroll it again.
- A laptop's new key ends its old one and starts its `sequence` again. Its pending restart stays.
- A report may have 500 updates and 50 answers, one for each prompt, in at most 1 MiB. A laptop's
  name, a `boot` and an update's id may have 200 bytes, and an employee's name 64.

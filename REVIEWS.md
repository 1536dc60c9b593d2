# Reviews

The owner has since decided all of the cases below. Cases 1, 2 and 4 of the review at 165913a were
fixed, and so was the hidden laptop in case 5 of the one at 4b116c7. The rest keep their answers.

## 2027-01-07, at 165913a: no bug found

This review looked where the one below didn't.

**Tried on the built server:** README.md's example; odd account names, passwords, preferences and
report bodies; logging out, resets, and restarts with other `ADMIN_` settings; an administrator's
repeats under an `idempotency-key`; data saved by four earlier commits (deb99a4, 015a02d, c42d362
and 3c06e4c), followed by reports and handovers; every laptop list with 60,000 laptops, each read to
its end in under a second; new keys and removals racing reports; a kill during a stream of
deferrals, which kept all 3,472 that were acknowledged; and one employee's 100,000 large bookings
under different idempotency keys, with 1 GB of memory, after which others could still report and
book. **Tried in simulated time:** a full disk and then a power failure, the order of emergencies
across a restart with the clock set back, and cases 2 to 6 below.

### For the owner to decide
None of these breaks a written rule, but each could hurt someone. The worst come first.

1. **Nobody can take away an administrator's access.** A second administrator, added by starting
   with a new `ADMIN_NAME`, got 403 `outranked` on removing the first and on resetting their
   password, and the first one's session still worked. Starting with a new `ADMIN_PASSWORD` changed
   nothing: the old password logged in, and the new one got 401. So someone who has left, or who has
   stolen the account and changed its password, can go on issuing passwords and keys. README.md and
   NOTES.md don't say so. Should there be a way to remove an administrator?
2. **Someone who uses their laptop every other day can put off a restart for ever, for free.** Each
   working day they booked 23 hours off, worked for 8 hours, and closed the laptop for 40. After 60
   days overdue for a critical update, they still had all 3 deferrals. Each long absence renews the
   24 hours for booking. Should that have a limit, as it does in an emergency?
3. **A laptop that's used only briefly is never restarted, even in an emergency.** One was open for
   110 minutes every other day, and displayed every prompt. After 60 days its urgent restart still
   had a whole final warning to run. That follows from rule 2, but it isn't among the cases that
   NOTES.md gives under "There's no hard stop".
4. **A laptop can be told to restart in the middle of an install.** The report that finished a
   countdown listed a new firmware update as still installing, and got `restart`. NOTES.md says that
   countdowns don't wait, but README.md just says "Restarts now". Should the laptop wait?
5. **The server's own outage can cost someone their booking, with no way to book again.** Ann spent
   an urgent restart's deferral at 09:00, and booked 18:50. The server was down from 18:45 to 19:25.
   The next reply was a final warning, with no booking and a null `bookable`.
6. **A final warning that was seen yesterday leaves minutes today.** A laptop was closed with 6
   minutes of its final warning left, and opened 23 hours later. It was told to restart 17 minutes
   after that. Its owner could still have booked a time.

## 2027-01-07, at 4b116c7: no bug found

**Tried on the built server:** strangers, other employees and laptops' keys on the wrong routes; odd
ids, names, offsets, times and cursors; both ends of `bookable`; repeats under an `idempotency-key`;
12,000 overlapping reports; handovers racing deferrals and reports; every laptop list with 3,000
laptops of about 500 updates, before and after a kill; a second server on the same data; and a data
file cut short. **Tried in simulated time:** the cases below, with reports as often as asked for
unless it says otherwise.

### For the owner to decide
Each of these follows the written rules, and could hurt someone. The worst come first.

1. **An old owner who kept the key can restart the new owner's laptop.** After a handover to Bob, a
   caller with the old key saw his preferred time, and booked a restart a minute off. `restart` came
   11 minutes later, two days before the deadline. A report with `sequence` 1000000000 then made the
   laptop's own report `stale`. Should a handover come with a new key when someone leaves?
2. **A server clock that's briefly slow brings deadlines forward for good.** A routine update was
   first reported on 1 March, due on 15 March, and booked for 5 March. The clock went back 30 days
   for one report, and was put right. The booking was gone, the deadline was 13 February, and with
   its prompts ignored the laptop was told to restart on 2 March. The same reports would come from a
   fast clock that was put right before a month's absence, and there 13 February is the right
   answer. Should the deadline go by a clock that has been set back?
3. **A handover can put off an overdue restart by over 41 hours.** A critical update's countdown had
   opened when the laptop went to Bob. He ignored every prompt, and his countdown opened 17 hours
   later. He then booked 24 hours off. The deadline didn't move, but the ticket's complaint was two
   more days. This is the first open question in NOTES.md.
4. **A new owner may have no time to book,** though the ticket says that they can. Ann booked an
   urgent restart and closed the laptop, and it went to Bob 23 hours later. He got a null `bookable`
   and `too_late`, and was told to restart about 7 hours later. This is the second open question.
5. **One empty list hides an exposed laptop, and its urgency outlives the update.** A laptop with an
   urgent restart listed no updates once, without restarting, and went silent. The emergency's list
   was then empty. Three weeks later, with the emergency closed, it listed just a new routine
   update. That was overdue at once, with one deferral and the old emergency's message.
6. **Some laptops are never restarted, and administrators can't see why.** One that reported
   `displayed` every 11 minutes still had its whole first request after 36 hours, and was listed as
   `awaiting_answer`. One whose critical update was still installing after 20 days had a null
   `restart`. One that was 18 days overdue made up a new `boot`, and got two days and 3 deferrals.
7. **An accepted booking can be dropped by the laptop's return.** After 25 hours of silence, a time
   3 hours off got 200. The laptop came back 2 hours later, and the booking was gone, with only a
   reminder to show for it.

Three limits that the owner has already accepted are as described: a laptop that's always presenting
is never forced, an administrator who issues a key can see a preferred time, and a suggestion is an
hour out across a change to summer time.

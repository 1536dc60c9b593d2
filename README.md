# Considerate Laptop Restarts

An HTTP service that tells employees' laptops when to ask for, postpone or insist on a restart. It
counts only the real chances that a person had to agree.

All of a laptop's installed updates share one restart. It's due 2, 7 or 14 days after a `critical`,
`important` or `routine` update is first reported as installed, whichever comes first.

| Prompt | When | What follows |
|-|-|-|
| `reminder` | Once a day until the restart is due. It waits up to 24 hours for other updates to install | Nothing. It's free to put off |
| `request` | Once it's overdue | Deferring it, or ignoring it for an hour, uses one of 3 deferrals of 4 hours |
| `final_warning` | With no deferrals left | A countdown, after the warning period of 2 hours |
| `countdown` | After the final warning | A restart, after 10 minutes without a break |
| `booked_countdown` | At a time that the owner booked | The same. Deferring it cancels the booking |

A prompt's time runs only while the laptop is awake and says that it's displayed, though a booked
countdown also runs behind a locked screen. A presentation or a low battery (under 20%, and
unplugged) holds everything back. So does listing no update that awaits a restart, and after 24
hours of that the restart is called off. After 24 hours without a report, the warning period starts
again. After 24 hours without seeing a prompt, a person gets their whole request or final warning
again. These numbers are constants in src/policy.stet, which an administrator can't change at run
time. NOTES.md has the finer rules.

A countdown, even a booked or urgent one, also waits while an update is still installing. **That
wait ends once the laptop has listed an install for 24 hours without a break, and it can then be
restarted during one.**

A restart can be booked for up to 24 hours after its deadline, or after its first booking if that's
later. Once it's due, only one long absence renews those hours, until the laptop is handed over.

**There's no hard stop.** A laptop that always says it's presenting, or never displays a prompt, is
never forced to restart. It stays on the overdue list, with that reason. Nor is one that's never
open for long enough between long absences to finish a final warning, one that reports too seldom
for a prompt's time to run, or one whose breaks between installs are too short for a countdown.

## Emergencies

When a flaw is being exploited, an administrator can declare an emergency for its update's exact id.
Up to 20 can be open, one for each update. A restart becomes urgent at the first report that lists
such an update as awaiting it. It's then due, has at most one deferral left, and can't be booked for
more than 10 hours after its first booking. So if every prompt is displayed and ignored, it comes in
7 hours and 10 minutes. It stays urgent until it ends, even if the emergency is closed.

`GET /admin/emergencies/:id/laptops` lists the laptops that are still exposed, each with the first
`status` that applies:

| `status` | The laptop |
|-|-|
| `not_heard_from` | Hasn't reported since the emergency was declared, or has never reported |
| `awaiting_restart` | Has listed the update as awaiting a restart since then, and that restart hasn't ended, whatever later reports listed |
| `installing` | Listed it in its last report as still installing |

Other laptops are left out. **A laptop that doesn't list the update may never have received it,** so
an empty list doesn't show that every laptop is safe.

## Handing a laptop over

`PUT /admin/laptops/:id/owner` gives a laptop to another employee, and replies with it as
`GET /admin/laptops` shows it. It keeps its id, name, key and `sequence`, and its restart keeps its
updates, deadline and `emergency`. Naming the present owner changes nothing.

**The new owner isn't held to what the old one saw, chose or spent.** The booking is dropped, the
open prompt is closed, and they have their own deferrals and final warning. So a laptop that was
about to be restarted stays overdue, and is asked again. Someone who gets a laptop back has only the
deferrals that they left, and an urgent restart's 10 hours for booking aren't renewed.

## Running it

    stet build
    ADMIN_NAME=root ADMIN_PASSWORD='a long password' tmp/main

It listens on `HOST` and `PORT` (127.0.0.1:8080), and saves its data in `DATA` (data/). Set `HOSTS`
to its public names when you deploy it. This enrolls a laptop, sends its first report, and books
the time that's suggested:

    url=127.0.0.1:8080
    field() { python3 -c "import json, sys; print(json.load(sys.stdin)['$1'])"; }
    send() { curl -s -X "$2" "$url$3" -H "Authorization: Bearer $1" --json "$4"; }

    admin=$(curl -s $url/login --json '{"name": "root", "password": "a long password"}' | field token)
    login='{"name": "ann", "password": "her first password"}'
    ann_id=$(send $admin POST /admin/employees "$login" | field id)
    laptop=$(send $admin POST /admin/laptops '{"name": "X1", "owner": "'$ann_id'"}')

    at=$(send $(echo $laptop | field key) POST /reports '{
      "sequence": 1, "boot": "b1", "local_time": "2027-03-01T10:00:00+01:00",
      "battery": {"percent": 80, "plugged_in": false}, "presenting": false,
      "updates": [{"id": "kernel-6.9", "severity": "critical", "installed_in_boot": "b1"}],
      "answers": []
    }' | field suggested_time)

    ann=$(curl -s $url/login --json "$login" | field token)
    send $ann PUT /laptops/$(echo $laptop | field id)/booking '{"at": "'$at'"}'

## Replacing an administrator

An administrator can remove, or reset the password of, any administrator who was added before them.
Doing either to oneself or to a later one gets 403 `outranked`. To replace one:

1. Start the service with a new `ADMIN_NAME` and `ADMIN_PASSWORD`, and log in with those. A name
   that's taken, or was ever an administrator's, adds nobody and changes no password.
2. Find the old administrator's id in `GET /admin/employees`, and reset their password with
   `PUT /admin/employees/:id/password`. That ends their sessions at once.
3. Hand over or remove any laptops that they own, and then `DELETE /admin/employees/:id`.

**The passwords and keys that they issued stand until they're replaced.** If you don't trust them,
reset those employees' passwords and give those laptops new keys. The log shows which they issued.

## Routes

| Who | Route | Body |
|-|-|-|
| Anyone | `POST /login`, `GET /healthz` | `name`, `password` |
| A laptop | `POST /reports` | See below |
| An employee | `GET /laptops`, `GET /laptops/:id` | |
| | `PUT` or `DELETE /laptops/:id/booking` | `at` |
| | `POST /laptops/:id/deferrals` | |
| | `GET` or `PUT /preferences` | `{"days": ["monday"], "times": ["12:30"]}`, in the laptop's local time |
| | `PUT /password`, `POST /logout` | `old_password`, `password` |
| An administrator | `GET /admin/overdue` | |
| | `GET` or `POST /admin/laptops` | `name`, `owner`. The reply has the laptop's `key`, just once |
| | `POST /admin/laptops/:id/key`, `DELETE /admin/laptops/:id` | |
| | `PUT /admin/laptops/:id/owner` | `owner`, an employee's id |
| | `GET` or `POST /admin/employees` | `name`, `password` |
| | `PUT /admin/employees/:id/password`, `DELETE /admin/employees/:id` | `password` |
| | `GET` or `POST /admin/emergencies` | `update`, and a `message` for employees, each of 1 to 200 bytes |
| | `GET /admin/emergencies/:id/laptops`, `DELETE /admin/emergencies/:id` | |

A list has `items` and `next`, and takes `?limit=` and `?from=NEXT`. A refusal has an `error` code
and a `message`. Declaring an emergency can get 409 `already_declared` or `too_many`. In an
administrator's lists, each laptop has its `owner_name`, and `overdue_because` is `offline`,
`presenting`, `low_battery`, `no_installed_updates`, `installing`, `booked`, `deferred`,
`not_asked_yet`, `prompt_not_displayed`, `awaiting_answer`, `in_warning_period`, `counting_down` or
`told_to_restart`.

## What a laptop does

It sends a report like the one above, does what the reply's `action` says, and reports again after
`report_again_in_seconds`, or sooner if it has news.

- `sequence` goes up with every report, even across restarts. An older one gets 409 `stale`.
- `boot` is any text that's different each time that the laptop starts.
- `updates` is the whole list. Leave out `installed_in_boot` until an update is installed.
- `answers` says what became of prompts, as in `[{"prompt": 4, "outcome": "displayed"}]`. An outcome
  is `not_displayed`, `displayed`, `deferred`, or `booked` with a time in `at`. Send `displayed` in
  every report while the person has seen the prompt and is at the laptop, even if they've closed
  it, and stop while the screen is locked. Send a choice until a reply comes, since it counts once.

| `action` | The laptop |
|-|-|
| `nothing` | Needs no restart |
| `postpone` | Shows nothing. `reason` is `presenting`, `low_battery`, `no_installed_updates`, `installing`, `booked`, `deferred` or `reminded` |
| `show` | Shows `prompt`, which has a `number`, a `level` and `seconds_left`, and offers `suggested_time` |
| `restart` | Restarts now. It never restarts on its own timer, so it reports when a countdown reaches zero |

`seconds_left` is how much longer the prompt's time has to run, rounded up. The reply's `restart`
has the updates, the deadline, the deferrals, the booking and the times that are `bookable`. Its
`emergency` is null, or for an urgent restart has the `update`, the `message` and `since`, the time
of the report that made it urgent. If a `booked` answer's time isn't booked, `booking_refused` says
why: `too_soon`, `too_late`, `outdated` or `no_restart_needed`.

Laptops report only an offset from UTC, so a `suggested_time` is an hour out if a change to or from
summer time comes between the last report and that time.

## What's proved, and what isn't

**Proved of the code that decides** (src/tracker.stet and src/promises.stet), for any reports,
bookings, deferrals, emergencies and handovers, in any order.

Prompts and deferrals:

- Only the prompt that the laptop is told to show has its time counted, and only between two close
  reports that both say it's displayed. A booked countdown needn't be displayed.
- A report uses up a deferral only if it says that the open request was displayed, and that was
  deferred or ignored for its hour. It never uses more than one. An emergency can still lower the
  number that are left, whatever was displayed.
- A deferral lasts its whole length, and nothing is shown in that time unless the owner books a
  restart inside it or the laptop is handed over. If the server's clock is set back, at most one
  whole length remains.
- An owner never gets a deferral back during the same restart.

Warnings and restarts:

- A laptop is told to restart only after a whole countdown. That begins within 30 minutes after a
  booked time, or else once the laptop is overdue and every deferral that its owner is allowed has
  been used and has ended.
- However many emergencies come, a restart that wasn't booked follows at least one whole deferral, a
  whole final warning and a whole countdown.
- After a long absence or a first report, no countdown runs until the whole warning period has
  passed. One that wasn't booked also waits for a final warning to be displayed for that long again.
- Once a request, a final warning or an unbooked countdown has gone unseen for 24 hours, none of its
  time counts, and no unbooked countdown runs until a whole final warning has been displayed.
- A laptop that reports a presentation, or lists no update awaiting a restart, is told to show
  nothing, begins no countdown and isn't told to restart.
- While a laptop lists an update as still installing, no countdown begins, is shown or keeps any of
  its time, and it isn't told to restart, unless it has listed one for 24 hours without a break.

Updates and deadlines:

- At each report, the deadline becomes the earliest of the one that it had and those that its
  updates would get if they were new, which for an urgent restart is at once. Nothing else moves it.
  So **a report while the server's clock is slow can bring the deadline forward for good.**
- A restart stops being needed only at a new boot, or once reports have listed no update awaiting it
  for 24 hours without a break.
- A restart clears every update that was installed before it, and none that was installed after.

Bookings:

- A booking is always a time that the owner or their laptop asked for. It's refused or dropped only
  for the reasons in NOTES.md, or because they called it off.
- If a report asks for a booking, that time is booked or the reply has a refusal. Of several in one
  report, the newest counts.
- After any report, a booking is at most 24 hours after the deadline, or after that report if that's
  later, whatever the server's clock has done.
- Once a restart is due, long absences renew its 24 hours for booking at most once between
  handovers. That's the first to end with a booking made since they were last renewed. Absences that
  end before the deadline renew them too.
- A booking that the owner has just made isn't dropped by a report at that same moment, unless the
  report has a new boot, an earlier deadline or an answer, or makes the restart urgent with the time
  more than 10 hours off, or the server's clock was set back. A later report can still drop it.

Emergencies and handovers:

- A restart becomes urgent just when a report lists an open emergency's update as awaiting it. Any
  other report has the same effect on the restart as if no emergency were open.
- An urgent restart keeps its `emergency` until it ends, and later emergencies don't change it.
- Once a restart is urgent, each owner begins at most one deferral. One that's already running
  counts as that one.
- An urgent restart's booked time is never more than 10 hours after its first booking was made, and
  nothing renews those hours. A booking from before it became urgent counts as made at that moment.
- A handover keeps the restart's updates, deadline and `emergency`, and leaves no booking or open
  prompt. The new owner has used only the deferrals that they themselves spent on that restart.

**Proved of what's saved and sent** (src/state.stet, src/reports.stet, src/owners.stet,
src/fleet.stet and src/views.stet):

- No route saves a laptop in an unfair state, such as counting down with no booking and a deferral
  left. `is_fair` in src/promises.stet lists those states.
- A report with the laptop's key and a new `sequence` is accepted, and so is an owner's request that
  the rules allow. Each saves just what the deciding code made of it, changes no other laptop, and
  is answered from what was saved.
- The reply says to restart, or has a prompt, just when that code decided so. Its `seconds_left`,
  deadline, deferrals, booking and `emergency` are right. `bookable` has exactly the times that the
  owner could book throughout the next 15 minutes, unless a report or a booking comes first, and a
  suggested time is one of them.
- Handing over a known laptop gives it the new owner, changes no other laptop, and is answered from
  what was saved. It keeps its name, key, `sequence` and deadline, stays urgent if it was, and has
  no booking or open prompt. Naming the present owner changes nothing. The rest of what a handover
  saves, such as each owner's own deferrals, is only tested.
- On every route, a laptop changes owner only by such a handover, and otherwise only its owner or
  its key changes its restart. Only an administrator adds, removes or reassigns a laptop, or
  declares or closes an emergency. Employees state only their own preferences. These are also
  checked on every write.

**Proved of administrators** (src/access.stet):

- The role that's chosen for a new administrator is higher than that of every account found. Finding
  the accounts and giving that role are only tested. It's the library that refuses a removal or a
  reset from an equal or lower role, and package.stet forbids the calls that get round that.

**Proved of who sees what** (src/privacy.stet and src/owners.stet):

- When an employee reads a laptop or their preferences, or defers, books or cancels, the reply or
  refusal doesn't depend on anyone else's laptop or preferences, or on whether those exist.
- The reply to a report doesn't depend on any other laptop, or any preferences but its owner's.
- Each item in `GET /laptops` is one of the caller's own laptops.
- After a handover, anyone but the new owner is refused when they read that laptop as an employee,
  or defer, book or cancel.

**Where the proofs stop:**

- They take the laptop's word. One that reports a new `boot`, or lists no update for a day, gets a
  new deadline and deferrals.
- They take whoever has a password or a key to be its owner. Administrators issue both, so nothing
  keeps one from acting as an employee or a laptop.
- An old owner who copied a laptop's key can act as that laptop until it's given a new one. They can
  book its restart, spend the new owner's deferrals and see that person's suggested times.
- They take their numbers from src/policy.stet, and start from an empty store. So they don't cover
  laptops that were saved under other numbers, or by an earlier release.
- They trust the library to sign callers in, store rows, and read and write JSON. They say nothing
  of how long a request takes, or of one that panics.
- Those about replies cover the functions that today's handlers call, and not the handlers
  themselves or a new route.

**Only tested:**

- That each handler passes on the right caller and request, and sends the reply that it's given.
- That a laptop's old key stops working when it's given a new one.
- That an administrator can shut out just those who were added before them, that this ends their
  sessions, and that laptops' keys outlast them.
- That requests and final warnings run during an install, and that a countdown follows it.
- That `GET /laptops` leaves none out and its paging gives nothing away, that only administrators
  can use `/admin`, and that their own accounts can't see anyone else's preferences.
- The numbers, the battery rule, when reminders come, which time is suggested, and the overdue list.
- A reply's `reason`, list of updates and `report_again_in_seconds`, and any `action` but `restart`.
- That a prompt's time does run, that one whose time is given back keeps its number, that a booked
  countdown starts and may finish after its 30 minutes, and that ignoring everything ends in a
  restart.
- Declaring, listing and closing emergencies, and that a report is given all of the open ones,
  oldest first. It's proved to take the first of those that matches.
- That an open prompt carries on when its restart becomes urgent, which laptops are listed as
  exposed, why and for how long, and `owner_name`.
- That a handover's `owner` has to be an employee, that the laptop keeps its place in lists, and
  that its old owner is refused when they repeat a request under its `idempotency-key`.
- Requests that arrive together, and recovery from crashes and disk faults.

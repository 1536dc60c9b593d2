# Considerate Laptop Restarts

Security updates need restarts, and employees hate losing work to them. This HTTP service tells each
laptop when to ask for, postpone or insist on a restart, and counts only the real chances that its
owner had to agree. Laptops report to it every few minutes. Employees book a time or defer, and
administrators see which laptops are overdue and why.

## Running it

Build the service, and start it with a name and a password for its first administrator:

    stet build
    ADMIN_NAME=root ADMIN_PASSWORD='a long password' tmp/main

It listens on `HOST` and `PORT` (127.0.0.1:8080), and saves its data in the folder `DATA` (data/).
Set `HOSTS` to its public names when you deploy it.

Run this in a second terminal, which needs curl and python3. The administrator adds an employee,
Ann, and enrolls her laptop. The laptop reports a critical update, and Ann books the time that the
service suggests for the restart.

    url=127.0.0.1:8080
    field() { python3 -c "import json, sys; print(json.load(sys.stdin)['$1'])"; }
    send() { curl -s -X "$2" "$url$3" -H "Authorization: Bearer $1" --json "$4"; }

    root='{"name": "root", "password": "a long password"}'
    admin=$(curl -s $url/login --json "$root" | field token)
    login='{"name": "ann", "password": "her first password"}'
    ann_id=$(send $admin POST /admin/employees "$login" | field id)
    laptop=$(send $admin POST /admin/laptops '{"name": "X1", "owner": "'$ann_id'"}')

    reply=$(send $(echo "$laptop" | field key) POST /reports '{
      "sequence": 1, "boot": "b1", "local_time": "2027-03-01T10:00:00+01:00",
      "battery": {"percent": 80, "plugged_in": false}, "presenting": false,
      "updates": [{"id": "kernel-6.9", "severity": "critical", "installed_in_boot": "b1"}],
      "answers": []
    }')
    echo "$reply" | field prompt

    ann=$(curl -s $url/login --json "$login" | field token)
    at=$(echo "$reply" | field suggested_time)
    send $ann PUT /laptops/$(echo "$laptop" | field id)/booking '{"at": "'$at'"}'

It prints the prompt that the laptop is told to show, which is
`{'number': 1, 'level': 'reminder', 'seconds_left': 0}`. It then prints Ann's laptop, whose
`restart` is due in two days. Its `booked_for` is 12:30 or 17:30 on the laptop, written in UTC.

## How a restart comes about

All of a laptop's installed updates share one restart. It's due 2, 7 or 14 days after a `critical`,
`important` or `routine` update is first reported as installed, whichever comes first.

| Prompt | When | What follows |
|-|-|-|
| `reminder` | Once a day until the restart is due. It waits up to 24 hours for other updates to install | Nothing. It's free to put off |
| `request` | Once it's overdue | Deferring it, or ignoring it for an hour, uses one of 3 deferrals of 4 hours |
| `final_warning` | With no deferrals left | A countdown, after the warning period of 2 hours |
| `countdown` | After the final warning | A restart, after 10 minutes without a break |
| `booked_countdown` | At a time that the owner booked | The same. Deferring it cancels the booking |

A prompt's time runs only while the laptop is awake and says that it's displayed, though a booked
countdown also runs behind a locked screen. A presentation or a low battery (under 20%, and
unplugged) holds everything back. So does listing no update that awaits a restart, and after 24
hours of that the restart is called off. A countdown, even a booked or urgent one, also waits while
an update is still installing.

After a long absence, which is 24 hours without a report, the warning period starts again. After 24
hours without seeing a prompt, a person gets their whole request or final warning again.

A restart can be booked for up to 24 hours after its deadline, or after its first booking if that's
later. Once it's due, only one long absence renews those hours, until the laptop is handed over.

These numbers are constants in src/policy.stet, which an administrator can't change at run time.
NOTES.md has the finer rules.

## Limits to know about

- **There's no hard stop.** A laptop that always says it's presenting, or never displays a prompt,
  is never forced to restart. It stays on the overdue list, with that reason. Nor is one that's
  never open for long enough between long absences to finish a final warning, one that reports too
  seldom for a prompt's time to run, or one whose breaks between installs are too short for a
  countdown.
- **A laptop can be restarted during an install,** once it has listed one for 24 hours without a
  break.
- **The service takes the laptop's word.** One that reports a new `boot`, or lists no update for a
  day, gets a new deadline and deferrals.
- **Whoever has a password or a key is taken to be its owner.** Administrators issue both, so
  nothing keeps one from acting as an employee or a laptop.
- **An old owner who copied a laptop's key can act as that laptop** until it's given a new one. They
  can book its restart, spend the new owner's deferrals and see that person's suggested times.
- **A report while the server's clock is slow can bring a deadline forward for good.**
- **A booking that was accepted can be dropped by a later report,** as when the laptop comes back
  from a long absence just before it. NOTES.md lists the reasons.
- **A suggested time can be an hour out.** Laptops report only an offset from UTC, so that happens
  if a change to or from summer time comes between the last report and that time.

## Routes

People send the `token` that they get from logging in, and a laptop sends its key, as a bearer
token.

| Who | Route | Body |
|-|-|-|
| Anyone | `POST /login`, `GET /healthz` | `name`, `password` |
| A laptop | `POST /reports` | See below |
| An employee | `GET /laptops`, `GET /laptops/:id` | |
| | `PUT` or `DELETE /laptops/:id/booking` | `at` |
| | `POST /laptops/:id/deferrals` | |
| | `GET` or `PUT /preferences` | `{"days": ["monday"], "times": ["12:30"]}`, in the laptop's local time |
| | `PUT /password`, `POST /logout` | `old_password`, `password` |
| An administrator | `GET /admin/overdue` | |
| | `GET` or `POST /admin/laptops` | `name`, `owner`. The reply has the laptop's `key`, just once |
| | `POST /admin/laptops/:id/key`, `DELETE /admin/laptops/:id` | |
| | `PUT /admin/laptops/:id/owner` | `owner`, an employee's id |
| | `GET` or `POST /admin/employees` | `name`, `password` |
| | `PUT /admin/employees/:id/password`, `DELETE /admin/employees/:id` | `password` |
| | `GET` or `POST /admin/emergencies` | `update`, and a `message` for employees, each of 1 to 200 bytes |
| | `GET /admin/emergencies/:id/laptops`, `DELETE /admin/emergencies/:id` | |

A list has `items` and `next`. It takes `?from=NEXT`, and a `?limit=` of 1 to 200, which is 50 if
it's left out. A refusal has an `error` code and a `message`.

In an administrator's lists, each laptop has its `owner_name`, and `overdue_because` is `offline`,
`presenting`, `low_battery`, `no_installed_updates`, `installing`, `booked`, `deferred`,
`not_asked_yet`, `prompt_not_displayed`, `awaiting_answer`, `in_warning_period`, `counting_down` or
`told_to_restart`.

## What a laptop does

It sends a report like the one in the example, does what the reply's `action` says, and reports
again after `report_again_in_seconds`, or sooner if it has news.

- `sequence` goes up with every report, even across restarts. An older one gets 409 `stale`.
- `boot` is any text that's different each time that the laptop starts.
- `updates` is the whole list. Leave out `installed_in_boot` until an update is installed.
- `answers` says what became of prompts, as in `[{"prompt": 4, "outcome": "displayed"}]`. An outcome
  is `not_displayed`, `displayed`, `deferred`, or `booked` with a time in `at`. Send `displayed` in
  every report while the person has seen the prompt and is at the laptop, even if they've closed
  it, and stop while the screen is locked. Send a choice until a reply comes, since it counts once.

| `action` | The laptop |
|-|-|
| `nothing` | Needs no restart |
| `postpone` | Shows nothing. `reason` is `presenting`, `low_battery`, `no_installed_updates`, `installing`, `booked`, `deferred` or `reminded` |
| `show` | Shows `prompt`, which has a `number`, a `level` and `seconds_left`, and offers `suggested_time` |
| `restart` | Restarts now. It never restarts on its own timer, so it reports when a countdown reaches zero |

`seconds_left` is how much longer the prompt's time has to run, rounded up. The reply's `restart`
has the updates, the deadline, the deferrals, the booking and the times that are `bookable`. Its
`emergency` is null, or for an urgent restart has the `update`, the `message` and `since`, the time
of the report that made it urgent. If a `booked` answer's time isn't booked, `booking_refused` says
why: `too_soon`, `too_late`, `outdated` or `no_restart_needed`.

## What an administrator does

Administrators make employees' accounts, set their first passwords and enroll their laptops, as in
the example. They have three other jobs.

### Declaring an emergency

When a flaw is being exploited, an administrator can declare an emergency for its update's exact id.
Up to 20 can be open, one for each update, and any more get 409 `too_many` or `already_declared`.

A restart becomes urgent at the first report that lists such an update as awaiting it. It's then
due, has at most one deferral left, and can't be booked for more than 10 hours after its first
booking. So if every prompt is displayed and ignored, it comes in 7 hours and 10 minutes. It stays
urgent until it ends, even if the emergency is closed or the update leaves the laptop's list.

`GET /admin/emergencies/:id/laptops` lists the laptops that are still exposed, each with the first
`status` that applies:

| `status` | The laptop |
|-|-|
| `not_heard_from` | Hasn't reported since the emergency was declared, or has never reported |
| `awaiting_restart` | Has listed the update as awaiting a restart since then, and that restart hasn't ended, whatever later reports listed |
| `installing` | Listed it in its last report as still installing |

Other laptops are left out. **A laptop that doesn't list the update may never have received it,** so
an empty list doesn't show that every laptop is safe.

### Handing a laptop over

`PUT /admin/laptops/:id/owner` gives a laptop to another employee, and replies with it as
`GET /admin/laptops` shows it. It keeps its id, name, key and `sequence`, and its restart keeps its
updates, deadline and `emergency`. Naming the present owner changes nothing.

**The new owner isn't held to what the old one saw, chose or spent.** The booking is dropped, the
open prompt is closed, and they have their own deferrals and final warning. So a laptop that was
about to be restarted stays overdue, and is asked again. Someone who gets a laptop back has only the
deferrals that they left, and an urgent restart's 10 hours for booking aren't renewed.

### Replacing an administrator

An administrator can remove, or reset the password of, any administrator who was added before them.
Doing either to oneself or to a later one gets 403 `outranked`. To replace one:

1. Start the service with a new `ADMIN_NAME` and `ADMIN_PASSWORD`, and log in with those. A name
   that's taken, or was ever an administrator's, adds nobody and changes no password.
2. Find the old administrator's id in `GET /admin/employees`, and reset their password with
   `PUT /admin/employees/:id/password`. That ends their sessions at once.
3. Hand over or remove any laptops that they own, and then `DELETE /admin/employees/:id`.

**The passwords and keys that they issued stand until they're replaced.** If you don't trust them,
reset those employees' passwords and give those laptops new keys. The log shows which they issued.

## What's proved, and what's only tested

`stet prove` checks the proofs, and `stet test --scripts` runs the tests. These are proved for any
reports, bookings, deferrals, emergencies and handovers, in any order. The exact terms are in
src/promises.stet and src/promises/.

- **Warnings.** A laptop is told to restart only after a whole countdown. That begins within 30
  minutes after a booked time, or else follows a whole final warning, once the laptop is overdue and
  all of its owner's deferrals (at least one) have ended. No countdown runs within 2 hours after a
  long absence. After one, or a day without seeing a prompt, a final warning starts again.
- **Time that counts.** A prompt's time counts only between two close reports that both say it's
  displayed, unless it's a booked countdown. A report uses up a deferral only for a displayed
  request that was deferred or ignored for its hour.
- **Deferrals.** A deferral lasts its whole length, in quiet unless the owner books a time inside it
  or the laptop is handed over. An owner never gets one back during the same restart.
- **Holding back.** A laptop that's presenting, or lists no update awaiting a restart, is shown
  nothing and isn't told to restart. In the first 24 hours of installing, it's shown no countdown
  and isn't told to restart.
- **Deadlines.** A restart clears just the updates that were installed before it. Its deadline is
  the earliest that its updates or an emergency have given it, and it ends only at a new boot or
  after a day of listing no update.
- **Bookings.** A booking is a time that was asked for, and was within the limits then. Those
  include the one renewal and an emergency's 10 hours. It's refused or dropped only for the reasons
  in NOTES.md, or because the owner called it off.
- **Emergencies and handovers.** A restart becomes urgent just when a report lists an open
  emergency's update as awaiting it. It then stays so, and each owner begins at most one deferral. A
  handover keeps the deadline, leaves no booking or prompt, and gives each owner their own
  deferrals.
- **What's saved and sent.** A report or an owner's choice saves just what those rules made of it,
  and changes no other laptop. The reply is right about whether to restart, the prompt, the
  deadline, the deferrals, the booking, `bookable` and `emergency`, and a suggested time can be
  booked.
- **Who can do what.** A laptop's restart is changed only by its owner, its key or a handover. Only
  an administrator adds, removes or reassigns a laptop, or declares or closes an emergency, and
  employees state only their own preferences. These are also checked on every write.
- **Who sees what.** `GET /laptops` has only the caller's laptops. The replies about one laptop or
  one's preferences don't depend on anyone else's, and an old owner is refused after a handover.

The proofs take their numbers from src/policy.stet, and start from an empty store. So they don't
cover laptops that were saved under other numbers, or by an earlier release. They trust the library
to sign callers in, store rows, and read and write JSON, and say nothing of how long a request
takes, or of one that panics. Those about replies cover the functions that today's handlers call,
and not the handlers themselves or a new route.

The rest is only tested, including:

- That things move forward: a prompt's time runs, a booked countdown starts, requests and final
  warnings carry on during an install or an emergency, and ignoring everything ends in a restart.
- The numbers, the battery rule, when reminders come, which time is suggested, and a reply's
  `reason`, list of updates, `report_again_in_seconds` and any `action` but `restart`.
- The handlers, paging, that only administrators can use `/admin`, that they can't see anyone else's
  preferences, and that an old key or an old owner's repeated request is refused.
- The overdue and exposed lists, that `GET /laptops` leaves none out, and that a report is given
  every open emergency, oldest first.
- That a handover saves each owner's own deferrals, and that its `owner` has to be an employee.
- Which administrators can shut out which. It's proved only that a new one's role is chosen above
  that of every account found.
- Requests that arrive together, and recovery from crashes and disk faults.

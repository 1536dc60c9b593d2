# Considerate Laptop Restarts

An HTTP service that tells employees' laptops when to ask for, postpone or insist on a restart. It
counts only the real chances that a person had to agree.

All of a laptop's installed updates share one restart. It's due 2, 7 or 14 days after a `critical`,
`important` or `routine` update is first reported as installed, whichever comes first.

| Prompt | When | What follows |
|-|-|-|
| `reminder` | Once a day until the restart is due | Nothing. It's free to put off |
| `request` | Once it's overdue | Deferring it, or ignoring it for an hour, uses one of 3 deferrals of 4 hours |
| `final_warning` | With no deferrals left | A countdown, after the warning period of 2 hours |
| `countdown` | After the final warning | A restart, after 10 minutes without a break |
| `booked_countdown` | At a time that the owner booked | The same. Deferring it cancels the booking |

A prompt's time runs only while the laptop is awake and says that it's displayed, though a booked
countdown also runs behind a locked screen. A presentation or a low battery (under 20%, and
unplugged) holds everything back. After 24 hours without a report, the warning period starts again.
These numbers are in src/policy.stet, and NOTES.md has the finer rules.

## Running it

    stet build
    ADMIN_NAME=root ADMIN_PASSWORD='a long password' tmp/main

It listens on `HOST` and `PORT` (127.0.0.1:8080), and saves its data in `DATA` (data/). Set `HOSTS`
to its public names when you deploy it. This enrolls a laptop, sends its first report, and books
the time that's suggested:

    url=127.0.0.1:8080
    field() { python3 -c "import json, sys; print(json.load(sys.stdin)['$1'])"; }
    send() { curl -s -X "$2" "$url$3" -H "Authorization: Bearer $1" --json "$4"; }

    admin=$(curl -s $url/login --json '{"name": "root", "password": "a long password"}' | field token)
    login='{"name": "ann", "password": "her first password"}'
    ann_id=$(send $admin POST /admin/employees "$login" | field id)
    laptop=$(send $admin POST /admin/laptops '{"name": "X1", "owner": "'$ann_id'"}')

    at=$(send $(echo $laptop | field key) POST /reports '{
      "sequence": 1, "boot": "b1", "local_time": "2027-03-01T10:00:00+01:00",
      "battery": {"percent": 80, "plugged_in": false}, "presenting": false,
      "updates": [{"id": "kernel-6.9", "severity": "critical", "installed_in_boot": "b1"}],
      "answers": []
    }' | field suggested_time)

    ann=$(curl -s $url/login --json "$login" | field token)
    send $ann PUT /laptops/$(echo $laptop | field id)/booking '{"at": "'$at'"}'

## Routes

| Who | Route | Body |
|-|-|-|
| Anyone | `POST /login`, `GET /healthz` | `name`, `password` |
| A laptop | `POST /reports` | See below |
| An employee | `GET /laptops`, `GET /laptops/:id` | |
| | `PUT` or `DELETE /laptops/:id/booking` | `at` |
| | `POST /laptops/:id/deferrals` | |
| | `GET` or `PUT /preferences` | `{"days": ["monday"], "times": ["12:30"]}`, in the laptop's local time |
| | `PUT /password`, `POST /logout` | `old_password`, `password` |
| An administrator | `GET /admin/overdue` | |
| | `GET` or `POST /admin/laptops` | `name`, `owner`. The reply has the laptop's `key`, just once |
| | `POST /admin/laptops/:id/key`, `DELETE /admin/laptops/:id` | |
| | `GET` or `POST /admin/employees` | `name`, `password` |
| | `PUT /admin/employees/:id/password`, `DELETE /admin/employees/:id` | `password` |

A list has `items` and `next`, and takes `?limit=` and `?from=NEXT`. A refusal has an `error` code
and a `message`. In an administrator's lists, `overdue_because` is `offline`, `presenting`,
`low_battery`, `booked`, `deferred`, `not_asked_yet`, `prompt_not_displayed`, `awaiting_answer`,
`in_warning_period`, `counting_down` or `told_to_restart`.

## What a laptop does

It sends a report like the one above, does what the reply's `action` says, and reports again after
`report_again_in_seconds`, or sooner if it has news.

- `sequence` goes up with every report, even across restarts. An older one gets 409 `stale`.
- `boot` is any text that's different each time that the laptop starts.
- `updates` is the whole list. Leave out `installed_in_boot` until an update is installed.
- `answers` says what became of prompts, as in `[{"prompt": 4, "outcome": "displayed"}]`. An outcome
  is `not_displayed`, `displayed`, `deferred`, or `booked` with a time in `at`. Send `displayed` in
  every report while the person has seen the prompt and is at the laptop, even if they've closed
  it, and stop while the screen is locked. Send a choice until a reply comes, since it counts once.

| `action` | The laptop |
|-|-|
| `nothing` | Needs no restart |
| `postpone` | Shows nothing. `reason` is `presenting`, `low_battery`, `booked`, `deferred`, `installing` or `reminded` |
| `show` | Shows `prompt`, which has a `number`, a `level` and `seconds_left`, and offers `suggested_time` |
| `restart` | Restarts now. It never restarts on its own timer, so it reports when a countdown reaches zero |

The reply's `restart` has the updates, the deadline, the deferrals, the booking and the times that
are `bookable`. If a `booked` answer can't be honored, `booking_refused` says why.

## What's proved, and what isn't

These are proved of the code that decides (src/tracker.stet and src/promises.stet), for any reports,
bookings and deferrals, in any order:

- A report uses up a deferral only if it says that the open request was displayed, and never more
  than one.
- After a long absence, no countdown runs until the whole warning period has passed. One that
  wasn't booked also waits for a final warning to be displayed for that long again.
- A laptop that reports a presentation is told to show nothing, begins no countdown and isn't told
  to restart.
- A restart clears every update that was installed before it, and none that was installed after.
- A laptop is told to restart only after a whole countdown. That runs only once a booked time has
  come, or once the laptop is overdue and every deferral has been used and has ended.

It's also proved that the reply says to restart, or has a prompt, just when that code decided so.
The proofs take the laptop's word, and take their numbers from src/policy.stet.

Who may change a laptop or a set of preferences is checked on every write. The rest is only tested:
the numbers, reading and saving reports, who can see what, the limits on bookings, suggested times,
the battery rule, the overdue list, that ignoring everything does end in a restart, and recovery
from crashes and disk faults.

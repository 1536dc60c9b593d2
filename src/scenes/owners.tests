import json
import tasks
import server/scenarios { Reply, day, kill, move_clock, power_loss, start, wait }
import ../calendar { friday, sunday, wednesday }
import ../report { Answer }
import ./scenes { Office, set_up_office, skip_to, with_server }

with scenarios

test "only the owner spends a deferral, and a refusal says why" {
  with_server(() => {
    var office = set_up_office("ann")
    path = "{office.path()}/deferrals"
    expect office.owner.post(path, "").text_at("error") == "no_restart_needed"
    _ = office.report()
    early = office.owner.post(path, "")
    expect early.status() == 409 and early.text_at("message").contains("isn't due yet")

    wait(2 * day, jumps: 2)
    expect office.admin.post(path, "").status() == 404
    expect office.owner.post(path, "").int_at("restart.deferrals_left") == 2
    expect office.report().text_at("reason") == "deferred"
  })
}

// The laptop's next report will defer the open request. This moves the clock and doesn't wait,
// since a simulation tries fewer orders of its tasks if each run is long.
fn about_to_defer() -> Office {
  var office = set_up_office("ann")
  _ = office.report()
  move_clock(2 * day)
  prompt = office.report().int_at("prompt.number")
  office.next.answers = [Answer { prompt, outcome: :deferred }]
  office
}

test "deferring twice on the web and once on the laptop, all at once, costs one deferral" {
  laptop_turn = each(0..3)
  with_server(() => {
    office = about_to_defer()
    var replies = simulate(only: [], () => tasks.map_index(3, i => {
      if i == laptop_turn { return office.send_next() }
      office.owner.post("{office.path()}/deferrals", "")
    }))

    saved = office.owner.get(office.path())
    expect saved.int_at("restart.deferrals_left") == 2

    // Everyone who wasn't refused was told of the one deferral that was saved.
    until = saved.text_at("restart.deferred_until")
    expect replies.remove(laptop_turn).text_at("restart.deferred_until") == until
    expect replies.count(reply => reply.status() == 200) <= 1
    for reply in replies {
      if reply.status() == 200 {
        expect reply.text_at("restart.deferred_until") == until
      } else {
        expect reply.text_at("error") == "already_deferred"
      }
    }
  })
}

test "a booking on the web and a deferral on the laptop, both at once, don't undo each other" {
  laptop_turn = each(0..2)
  with_server(() => {
    office = about_to_defer()
    replies = simulate(only: [], () => tasks.map_index(2, i => {
      if i == laptop_turn { return office.send_next() }
      office.book("2027-03-03T18:00:00Z")
    }))

    // A booking that comes first closes the request, so there's nothing to charge for.
    was_charged = replies[laptop_turn].text_at("reason") == "deferred"
    saved = office.owner.get(office.path())
    expect saved.text_at("restart.booked_for") == "2027-03-03T18:00:00.000Z"
    expect saved.int_at("restart.deferrals_left") == if was_charged { 2 } else { 3 }
  })
}

test "a booking outlasts a power failure, and can be cancelled" {
  with_server(() => {
    var office = set_up_office("ann")
    _ = office.report()
    expect office.book("2027-03-09T12:00:00Z").text_at("error") == "too_late"
    expect office.book("2027-03-01T18:00:00+01:00").status() == 200

    power_loss()
    start([])
    expect office.report().text_at("restart.booked_for") == "2027-03-01T17:00:00.000Z"
    wait(8h)
    expect office.report().text_at("prompt.level") == "booked_countdown"

    expect office.owner.delete("{office.path()}/booking").json_at("restart.booked_for") == "null"
    expect office.report().text_at("prompt.level") == "reminder"
  })
}

test "the suggested time follows the owner's preferences and the laptop's zone, and can be booked" {
  with_server(() => {
    var office = set_up_office("ann")
    office.next.local_time.offset = 60
    expect office.report().text_at("suggested_time") == "2027-03-01T12:30:00+01:00"

    expect office.owner.put("/preferences", `{"days":[],"times":["16:00"]}`).status() == 400
    _ = office.owner.put("/preferences", `{"days":["friday"],"times":["16:00"]}`)
    expect office.report().json_at("suggested_time") == "null"  // Friday is too late.

    _ = office.owner.put("/preferences", `{"days":["tuesday","friday"],"times":["16:00"]}`)
    expect office.owner.get("/preferences").text_at("days.0") == "tuesday"
    suggested = office.owner.get(office.path()).text_at("suggested_time")
    expect suggested == "2027-03-02T16:00:00+01:00"

    expect office.book(suggested).status() == 200
  })
}

test "both ends of bookable can be booked just as they were sent" {
  with_server(() => {
    var office = set_up_office("ann")
    _ = office.report()
    for end in ["from", "until"] {
      at = office.owner.get(office.path()).text_at("restart.bookable.{end}")
      booked = office.book(at)
      expect booked.text_at("restart.booked_for") == at
    }
  })
}

test "the first time that's offered can still be booked once the owner has read it" {
  with_server(() => {
    var office = set_up_office("ann")
    _ = office.report()
    wait(3h)  // The warning period is over, so it doesn't set the first time.
    at = office.owner.get(office.path()).text_at("restart.bookable.from")

    wait(1m)
    booked = office.book(at)
    expect booked.status() == 200 and booked.text_at("restart.booked_for") == at
  })
}

test "a time that a silent laptop would drop on its return is refused" {
  with_server(() => {
    var office = set_up_office("ann")
    _ = office.report()
    wait(25h)
    refused = office.book_in(1h)
    expect refused.status() == 409 and refused.text_at("error") == "too_soon"
  })
}

// The laptop is open from 09:00 to 17:00, and just after its first report its owner books 08:00 the
// next day. This returns the reply to that.
fn Office.book_and_work(edit self, date: Moment) -> Reply {
  _ = @report_between(date + 9h, date + 9h)
  reply = @book("{date + day + 8h}")
  _ = @report_between(date + 9h + 5m, date + 17h)
  reply
}

test "the one renewal of the hours for booking stays used after a kill" {
  with_server(() => {
    var office = set_up_office("ann")
    _ = office.report()
    expect office.book_and_work(wednesday).status() == 200
    expect office.book_and_work(friday).status() == 200

    kill()
    start([])
    refused = office.book_and_work(sunday)
    expect refused.status() == 409 and refused.text_at("error") == "too_late"
  })
}

// Returns preferences that have this many times, half an hour apart.
fn with_times(count: Int) -> Text {
  times = List.filled_by(count, i => "{(i / 2 % 24).zero_pad(2)}:{(i % 2 * 30).zero_pad(2)}")
  json.object().put("days", ["monday"]).put("times", times).finish()
}

test "preferences are 12:30 and 17:30 on any day until they're stated, with at most 48 times" {
  with_server(() => {
    ann = set_up_office("ann").owner
    unstated = ann.get("/preferences")
    expect unstated.json_at("days")
      == `["monday","tuesday","wednesday","thursday","friday","saturday","sunday"]`
    expect unstated.json_at("times") == `["12:30:00","17:30:00"]`

    expect ann.put("/preferences", with_times(49)).status() == 400
    expect ann.get("/preferences").body == unstated.body
    expect ann.put("/preferences", with_times(48)).status() == 200
  })
}

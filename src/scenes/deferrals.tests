// Deferring, on the web and on the laptop.
import tasks
import server/scenarios { day, move_clock, wait }
import ../report { Answer }
import ./scenes { Office, set_up_office, with_server }

with scenarios

test "only the owner spends a deferral, and a refusal says why" {
  with_server(() => {
    var office = set_up_office("ann")
    path = "{office.path()}/deferrals"
    expect office.owner.post(path, "").text_at("error") == "no_restart_needed"
    _ = office.report()
    early = office.owner.post(path, "")
    expect early.status() == 409 and early.text_at("message").contains("isn't due yet")

    wait(2 * day, jumps: 2)
    expect office.admin.post(path, "").status() == 404
    expect office.owner.post(path, "").int_at("restart.deferrals_left") == 2
    expect office.report().text_at("reason") == "deferred"
  })
}

// The laptop's next report will defer the open request. This moves the clock and doesn't wait,
// since a simulation tries fewer orders of its tasks if each run is long.
fn about_to_defer() -> Office {
  var office = set_up_office("ann")
  _ = office.report()
  move_clock(2 * day)
  prompt = office.report().int_at("prompt.number")
  office.next.answers = [Answer { prompt, outcome: :deferred }]
  office
}

test "deferring twice on the web and once on the laptop, all at once, costs one deferral" {
  laptop_turn = each(0..3)
  with_server(() => {
    office = about_to_defer()
    var replies = simulate(only: [], () => tasks.map_index(3, i => {
      if i == laptop_turn { return office.send_next() }
      office.owner.post("{office.path()}/deferrals", "")
    }))

    saved = office.owner.get(office.path())
    expect saved.int_at("restart.deferrals_left") == 2

    // Everyone who wasn't refused was told of the one deferral that was saved.
    until = saved.text_at("restart.deferred_until")
    expect replies.remove(laptop_turn).text_at("restart.deferred_until") == until
    expect replies.count(reply => reply.status() == 200) <= 1
    for reply in replies {
      if reply.status() == 200 {
        expect reply.text_at("restart.deferred_until") == until
      } else {
        expect reply.text_at("error") == "already_deferred"
      }
    }
  })
}

test "a booking on the web and a deferral on the laptop, both at once, don't undo each other" {
  laptop_turn = each(0..2)
  with_server(() => {
    office = about_to_defer()
    replies = simulate(only: [], () => tasks.map_index(2, i => {
      if i == laptop_turn { return office.send_next() }
      office.book("2027-03-03T18:00:00Z")
    }))

    // A booking that comes first closes the request, so there's nothing to charge for.
    was_charged = replies[laptop_turn].text_at("reason") == "deferred"
    saved = office.owner.get(office.path())
    expect saved.text_at("restart.booked_for") == "2027-03-03T18:00:00.000Z"
    expect saved.int_at("restart.deferrals_left") == if was_charged { 2 } else { 3 }
  })
}

// This runs many times, each with a different crash, power loss, full disk or lost reply.
test "whatever fails, a deferral that's sent until it's acknowledged is charged exactly once" {
  with_server(() => {
    var office = set_up_office("ann")
    _ = office.report()
    wait(2 * day)
    request = office.report()

    first = simulate(() => office.answer(request, :deferred))
    if first.end is :status(200) {
      expect office.owner.get(office.path()).int_at("restart.deferrals_left") == 2
    }

    expect office.answer(request, :deferred).int_at("restart.deferrals_left") == 2
  })
}

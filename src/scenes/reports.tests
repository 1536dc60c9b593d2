// What a laptop sends, and what it gets back.
import json
import server/scenarios { day, kill, start, wait }
import ./scenes { set_up_office, with_server }

with scenarios

test "a report is saved, and the owner sees its updates until the laptop restarts" {
  with_server(() => {
    var office = set_up_office("ann")
    expect office.report().text_at("restart.updates.0.id") == "kernel"

    kill()
    start([])
    expect office.owner.get(office.path()).text_at("restart.due_at").starts_with("2027-03-03T09:")

    office.next.boot = "second"
    expect office.report().json_at("restart") == "null"
    expect office.owner.get(office.path()).json_at("restart") == "null"
  })
}

test "a report that arrives late or twice changes nothing" {
  with_server(() => {
    var office = set_up_office("ann")
    office.laptop = office.laptop.with_header("idempotency-key", "same")
    early = copy office.next
    office.next.boot = "second"
    expect office.report().status() == 200

    office.next = early
    expect office.report().text_at("error") == "stale"
    expect office.owner.get(office.path()).json_at("restart") == "null"
  })
}

test "a laptop's key can only report, and a person can't" {
  with_server(() => {
    var office = set_up_office("ann")
    expect office.laptop.get("/laptops").status() == 401
    office.laptop = office.owner
    expect office.report().status() == 401
  })
}

test "a laptop is told to remind, to ask once it's overdue, and to postpone" {
  with_server(() => {
    var office = set_up_office("ann")
    reminder = office.report()
    expect reminder.text_at("action") == "show" and reminder.text_at("prompt.level") == "reminder"

    wait(2 * day)
    request = office.report()
    expect request.text_at("prompt.level") == "request"
    expect request.int_at("prompt.seconds_left") == 3_600

    _ = office.answer(request, :displayed)
    wait(5m)
    expect office.answer(request, :displayed).int_at("prompt.seconds_left") == 3_300

    deferred = office.answer(request, :deferred)
    expect deferred.text_at("action") == "postpone" and deferred.text_at("reason") == "deferred"
    expect deferred.int_at("restart.deferrals_left") == 2
  })
}

test "a laptop that does as it's told is walked all the way to a restart" {
  with_server(() => {
    var office = set_up_office("ann")
    _ = office.report()
    wait(2 * day)
    for _ in 0..3 {
      _ = office.answer(office.report(), :deferred)
      wait(4h)
    }

    var reply = office.report(), levels = List<Text>()
    while reply.text_at("action") == "show" {
      levels.push_unique(reply.text_at("prompt.level"))
      wait(reply.int_at("report_again_in_seconds") * 1s)
      reply = office.answer(reply, :displayed)
    }

    expect levels == ["final_warning", "countdown"] and reply.text_at("action") == "restart"
  })
}

test "a final warning carries on after a report that leaves its update unlisted" {
  with_server(() => {
    var office = set_up_office("ann")
    due = office.report().text_at("restart.due_at")
    wait(2 * day)
    for _ in 0..3 {
      _ = office.answer(office.report(), :deferred)
      wait(4h)
    }

    var warning = office.report()
    for _ in 0..=12 {
      warning = office.answer(warning, :displayed)
      wait(5m)
    }

    expect warning.text_at("prompt.level") == "final_warning"
    expect warning.int_at("prompt.seconds_left") == 3_600

    updates = replace(edit office.next.updates, [])
    held = office.answer(warning, :displayed)
    expect held.text_at("action") == "postpone" and held.text_at("reason") == "no_installed_updates"
    overdue = office.admin.get("/admin/overdue")
    expect overdue.text_at("items.0.overdue_because") == "no_installed_updates"

    wait(5m)
    office.next.updates = updates
    resumed = office.answer(warning, :displayed)
    expect resumed.json_at("prompt") == warning.json_at("prompt")
    expect resumed.int_at("restart.deferrals_left") == 0
    expect resumed.text_at("restart.due_at") == due
  })
}

test "a report that's past a limit is refused, names its field and changes nothing" {
  with_server(() => {
    var office = set_up_office("ann")
    good = json.encode(office.next)
    updates = List.filled(501, `{"id":"u","severity":"routine"}`).join(",")
    answers = List.filled_by(51, i => "\{\"prompt\":{i + 1},\"outcome\":\"displayed\"}").join(",")
    for (field, was, bad) in [
      ("updates", json.parse(good).at("updates").json(), "[{updates}]"),
      ("answers", "[]", "[{answers}]"),
      ("boot", `"first"`, json.quote("b".repeat(201))),
      ("sequence", "1", "0"),
    ] {
      body = good.replace("\"{field}\":{was}", "\"{field}\":{bad}")
      refused = office.laptop.post("/reports", body)
      expect refused.status() == 400 and refused.text_at("error") == "bad_request"
      expect refused.text_at("field") == field
    }

    expect office.owner.get(office.path()).json_at("last_seen_at") == "null"
    expect office.next.sequence == 1 and office.report().status() == 200
  })
}

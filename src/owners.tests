import tasks
import server/scenarios { day, wait }
import ./report { Answer }
import ./scenes { set_up_office, with_server }

with scenarios

test "only the owner spends a deferral, and a refusal says why" {
  with_server(() => {
    var office = set_up_office("ann")
    path = "{office.path()}/deferrals"
    expect office.owner.post(path, "").text_at("error") == "no_restart_needed"
    _ = office.report()
    early = office.owner.post(path, "")
    expect early.status() == 409 and early.text_at("message").contains("isn't due yet")

    wait(2 * day)
    expect office.admin.post(path, "").status() == 404
    expect office.owner.post(path, "").int_at("restart.deferrals_left") == 2
    expect office.report().text_at("reason") == "deferred"
  })
}

test "deferring twice on the web and once on the laptop, all at once, costs one deferral" {
  with_server(() => {
    var office = set_up_office("ann")
    _ = office.report()
    wait(2 * day)
    prompt = office.report().int_at("prompt.number")
    office.next.answers = [Answer { prompt, outcome: :deferred }]

    _ = simulate(only: [], () => tasks.map_index(3, i => {
      if i == 0 { office.send_next() } else { office.owner.post("{office.path()}/deferrals", "") }
    }))

    expect office.owner.get(office.path()).int_at("restart.deferrals_left") == 2
  })
}

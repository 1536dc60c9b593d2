// A check of the built server, for what a simulation can't show: real sockets and files, and the
// largest reports and pages. It runs in an empty folder, with the program's path in PROGRAM, a free
// port in PORT and its address in URL.
import exec
import json { Json }
import settings
import web

data Login is Json { name: Text, password: Text }
data Session is Json { id: Text, token: Text }
data NewLaptop is Json { name: Text, owner: Text }
data Enrolled is Json { id: Text, key: Text }
data Employee is Json { id: Text }
data NewOwner is Json { owner: Text }
data NewEmergency is Json { update: Text, message: Text }
data Declared is Json { id: Text }

data Update is Json { id: Text, severity: Text, installed_in_boot: Text? }
data Answer is Json { prompt: Int, outcome: Text }
data Battery is Json { percent: Int, plugged_in: Bool }
data Restart is Json { updates: List<Update> }
data Directions is Json { action: Text, restart: Restart }
data Laptop is Json { restart: Restart }
data Page is Json { items: List<Laptop>, next: Text? }

const longest_text = 200
const most_updates = 500
const most_answers = 50
const most_emergencies = 20
const largest_page = 200

// Starts the server, and waits until it says that it's ready.
fn start() -> exec.Child {
  program = settings.program("PROGRAM") else panic("PROGRAM isn't set")
  options = exec.Start {
    output: :pipe,
    error: :inherit,
    overrides: exec.any_environment(),
    settings: [
      exec.EnvVar { name: "ADMIN_NAME", value: "root" },
      exec.EnvVar { name: "ADMIN_PASSWORD", value: "a long password" },
    ],
  }

  :started(server) = exec.start(program, options) else panic("the server didn't start")
  if Exec.stream(server, :output)?.next() is none { panic("the server didn't start") }
  server
}

fn largest_report() -> Text {
  boot = "b".repeat(longest_text)
  updates = List.filled_by(most_updates, i => Update {
    id: i.zero_pad(longest_text),
    severity: "important",
    installed_in_boot: boot,
  })

  json.object()
    .put("sequence", Int.max_value())
    .put("boot", boot)
    .put("local_time", "9999-12-31T23:59:59+23:59")
    .put("battery", Battery { percent: 100, plugged_in: true })
    .put("presenting", false)
    .put("updates", updates)
    .put("answers", List.filled_by(most_answers, prompt => Answer { prompt, outcome: "deferred" }))
    .finish()
}

// Follows a list to its end, and counts the updates that are waiting on its laptops.
fn count_updates(api: web.Client, is_admin: Bool) -> Int {
  var count = 0, from = ""
  loop {
    page = if is_admin {
      api.get_json<Page>("/admin/laptops?limit={largest_page}&from={from}")
    } else {
      api.get_json<Page>("/laptops?limit={largest_page}&from={from}")
    }

    count += page.items.sum(laptop => laptop.restart.updates.size)
    from = page.next else return count
  }
}

fn main() {
  url = settings.url("URL") else panic("URL isn't set")
  var api = web.Client { site: web.site(url) }, server = start()
  login = Login { name: "root", password: "a long password" }
  session = api.post_json<Session>("/login", json.encode(login))
  api.auth = web.bearer_from_secret(copy session.token, url)

  // Only the newest is for an update in the report, and that's the last one there.
  var emergency_id = ""
  for i in reverse 0..most_emergencies {
    update = (most_updates - 1 + i).zero_pad(longest_text)
    body = json.encode(NewEmergency { update, message: "m".repeat(longest_text) })
    emergency_id = api.post_json<Declared>("/admin/emergencies", body).id
  }

  report = largest_report()
  ann = api.post_json<Employee>("/admin/employees", json.encode(Login { ..login, name: "ann" }))
  new = NewLaptop { name: "n".repeat(longest_text), owner: ann.id }
  handover = web.Request { method: "PUT", body: :json(json.encode(NewOwner { owner: session.id })) }
  for _ in 0..largest_page {
    Enrolled { id, key } = api.post_json<Enrolled>("/admin/laptops", json.encode(new))
    laptop = web.Client { site: web.site(url), auth: web.bearer_from_secret(copy key, url) }
    if laptop.post_json<Directions>("/reports", report).action != "show" { panic("no prompt") }
    handed = json.decode<Laptop>(api.request("/admin/laptops/{id}/owner", handover).body)
    if handed.restart.updates.size != most_updates { panic("a handover lost updates") }
  }

  // The reports and the handovers are really on the disk.
  _ = exec.stop(server, :kill, 0s)
  server = start()
  for is_admin in [true, false] {
    if count_updates(api, is_admin) != largest_page * most_updates { panic("updates were lost") }
  }

  get_large = web.Request { max_body: 64 << 20 }
  exposed = api.request("/admin/emergencies/{emergency_id}/laptops?limit={largest_page}", get_large)
  if json.decode<Page>(exposed.body).items.size != largest_page {
    panic("a page of exposed laptops is short")
  }

  if exec.stop(server, :term, 10s) is not :exited(0) { panic("the server didn't stop cleanly") }
}

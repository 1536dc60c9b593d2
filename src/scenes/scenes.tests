// Helpers for the tests that run the real server on a simulated network, disk and clock.
import json
import server/scenarios { Reply, TestClient, anonymous, as_user, move_clock }
import ../bench/bench { Bench }
import ../main
import ../report { Answer, Outcome, Report }

pub const admin_settings: [Str] = ["ADMIN_NAME=root", "ADMIN_PASSWORD=root password"]

pub fn with_server(scenario: fn()) { scenarios.run(main.main, settings: admin_settings, scenario) }

pub fn login_of(name: Str) -> Text {
  json.object().put("name", name).put("password", "{name} password").finish()
}

pub fn signed_in(name: Str) -> TestClient {
  as_user(name).with_login(anonymous().post("/login", login_of(name)))
}

// Returns the new employee's id.
pub fn hire(admin: TestClient, name: Str) -> Text {
  admin.post("/admin/employees", login_of(name)).text_at("id")
}

pub fn enroll(admin: TestClient, name: Str, owner_id: Str) -> Reply {
  admin.post("/admin/laptops", json.object().put("name", name).put("owner", owner_id).finish())
}

pub fn declare_for(admin: TestClient, update: Str) -> Reply {
  body = json.object().put("update", update).put("message", "Restart for {update}.").finish()
  admin.post("/admin/emergencies", body)
}

// One employee and their laptop. `next` is what the laptop will say next.
pub data Office {
  admin: TestClient,
  owner: TestClient,
  owner_id: Text,
  laptop: TestClient,
  id: Text,
  next: Report,
}

// The laptop has a critical update installed, but hasn't reported yet.
pub fn set_up_office(name: Str) -> Office {
  admin = signed_in("root")
  owner_id = hire(admin, name)
  enrolled = enroll(admin, "{name}'s laptop", owner_id)
  var bench = Bench()
  bench.install("kernel", :critical)
  Office {
    admin,
    owner: signed_in(name),
    owner_id,
    laptop: as_user("{name}'s laptop").with_login(enrolled, token_at: "key"),
    id: enrolled.text_at("id"),
    next: bench.report,
  }
}

pub fn Office.path(self) -> Text { "/laptops/{@id}" }

// The owner books this time, which is sent just as it's written.
pub fn Office.book(self, at: Str) -> Reply {
  @owner.put("{@path()}/booking", json.object().put("at", at).finish())
}

pub fn Office.book_in(self, time: Duration) -> Reply { @book("{Clock.now() + time}") }

pub fn Office.hand_to(self, owner_id: Str) -> Reply {
  @admin.put("/admin{@path()}/owner", json.object().put("owner", owner_id).finish())
}

pub fn Office.send_next(self) -> Reply { @laptop.post("/reports", json.encode(@next)) }

pub fn Office.report(edit self) -> Reply {
  reply = @send_next()
  @next.sequence += 1
  @next.answers = []
  reply
}

// Reports what became of the prompt in an earlier reply.
pub fn Office.answer(edit self, earlier: Reply, outcome: Outcome, at: Moment? = none) -> Reply {
  @next.answers = [Answer { prompt: earlier.int_at("prompt.number"), outcome, at }]
  @report()
}

// The clock only moves by whole milliseconds.
pub fn skip_to(time: Moment) { move_clock((time - Clock.now()).round_up(1ms)) }

// Reports every 5 minutes, and returns the last reply.
pub fn Office.report_between(edit self, first: Moment, last: Moment) -> Reply {
  var at = first
  loop {
    if at > Clock.now() { skip_to(at) }
    reply = @report()
    expect reply.status() == 200
    at += 5m
    if at > last { return reply }
  }
}

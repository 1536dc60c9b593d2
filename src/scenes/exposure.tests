// Which laptops an emergency lists as exposed.
import server/scenarios { anonymous, as_user, day, move_clock, power_loss, start }
import ../report { Label, Report, Update }
import ./scenes { Office, declare_for, enroll, hire, set_up_office, with_server }

with scenarios

fn listed(id: Label, installed_in_boot: Label?) -> Update {
  Update { id, severity: :routine, installed_in_boot }
}

// Gives the same owner another laptop, which is in the boot "first" and will list this update.
fn Office.another(self, name: Str, update: Update) -> Office {
  enrolled = enroll(@admin, name, @owner_id)
  Office {
    ..self,
    laptop: as_user(name).with_login(enrolled, token_at: "key"),
    id: enrolled.text_at("id"),
    next: Report { ..@next, updates: [update] },
  }
}

// Declares an emergency, and returns its path.
fn Office.declare(self, update: Str) -> Text {
  "/admin/emergencies/{declare_for(@admin, update).text_at("id")}"
}

fn Office.exposed(self, path: Str, query: Str = "") -> List<Text> {
  page = @admin.get("{path}/laptops{query}")
  List.filled_by(page.int_at("items.size"), i => {
    expect page.text_at("items.{i}.owner_name") == "ann"
    "{page.text_at("items.{i}.name")} {page.text_at("items.{i}.status")}"
  })
}

test "an emergency lists the laptops that are still exposed, in full pages" {
  with_server(() => {
    ann = set_up_office("ann")
    _ = ann.admin.delete("/admin{ann.path()}")
    _ = ann.another("A", listed("k", "first"))
    var e = ann.another("E", listed("k", "earlier")), b = ann.another("B", listed("k", "first"))
    var c = ann.another("C", listed("k", "first")), d = ann.another("D", listed("k", none))
    var f = ann.another("F", listed("K", "first"))
    _ = b.report()
    move_clock(day)
    path = ann.declare("k")
    expect c.report().text_at("restart.emergency.update") == "k"
    expect d.report().json_at("restart") == "null" and e.report().json_at("restart") == "null"
    expect f.report().json_at("restart.emergency") == "null"

    power_loss()
    start([])
    expect ann.exposed(path, "?limit=3")
      == ["A not_heard_from", "B not_heard_from", "C awaiting_restart"]
    first = ann.admin.get("{path}/laptops?limit=3")
    expect first.json_at("items.0.restart") == "null"
    expect first.json_at("items.1.restart.emergency") == "null"
    expect first.text_at("items.2.restart.emergency.update") == "k"
    expect ann.exposed(path, "?limit=3&from={first.text_at("next")}") == ["D installing"]
    expect ann.admin.get("{path}/laptops?limit=4").json_at("next") == "null"

    c.next.boot = "second"
    _ = c.report()
    d.next.updates = [listed("k", "first")]
    expect d.report().text_at("restart.emergency.update") == "k"
    expect ann.exposed(path) == ["A not_heard_from", "B not_heard_from", "D awaiting_restart"]

    expect ann.owner.get("{path}/laptops").status() == 403
    _ = ann.admin.delete(path)
    expect ann.admin.get("{path}/laptops").status() == 404
  })
}

test "a laptop is heard from only by a report after the declaration, whatever the clock says" {
  jump = each(0s, -1h, 1h)
  with_server(() => {
    var office = set_up_office("ann")
    closed = office.declare("kernel")
    _ = office.report()
    _ = office.admin.delete(closed)

    move_clock(jump)
    path = office.declare("kernel")
    expect office.exposed(path) == ["ann's laptop not_heard_from"]
    move_clock(-jump)
    _ = office.report()
    expect office.exposed(path) == ["ann's laptop awaiting_restart"]
  })
}

test "each emergency has its own status, and an update that's listed twice gets the first" {
  with_server(() => {
    var office = set_up_office("ann")
    (k, j, unlisted) = (office.declare("k"), office.declare("j"), office.declare("i"))
    office.next.updates = [listed("k", none), listed("j", none), listed("k", "first")]
    _ = office.report()
    expect office.exposed(k) == ["ann's laptop awaiting_restart"]
    expect office.exposed(j) == ["ann's laptop installing"]
    expect office.exposed(unlisted).is_empty()
  })
}

// The laptop has listed the emergency's update as awaiting a restart, and then sent an empty list.
// This returns the emergency's path.
fn Office.list_and_unlist(edit self) -> Text {
  @next.updates = [listed("k", "first")]
  _ = @report()
  move_clock(2m)
  path = @declare("k")
  move_clock(3m)
  _ = @report()
  move_clock(5m)
  @next.updates = []
  _ = @report()
  path
}

test "a laptop that stops listing the update stays exposed until it restarts" {
  with_server(() => {
    var office = set_up_office("ann")
    path = office.list_and_unlist()
    move_clock(21 * day)
    start([])
    expect office.exposed(path) == ["ann's laptop awaiting_restart"]

    office.next.updates = [listed("j", "first")]
    _ = office.report()
    expect office.exposed(path) == ["ann's laptop awaiting_restart"]

    office.next.boot = "second"
    office.next.updates = []
    _ = office.report()
    expect office.exposed(path).is_empty()
  })
}

test "a laptop that goes on listing nothing stays exposed until its restart is called off" {
  with_server(() => {
    var office = set_up_office("ann")
    path = office.list_and_unlist()
    move_clock(day - 1s)
    _ = office.report()
    expect office.exposed(path) == ["ann's laptop awaiting_restart"]
    move_clock(1s)
    expect office.report().json_at("restart") == "null"
    expect office.exposed(path).is_empty()
  })
}

// What a report says of an update. A `cleared` one was installed in an earlier boot.
type Listing = absent | installing | installed | cleared

// A `turn` reports on the updates "k" and "j", after 13 hours if `is_late`. `redeclare` closes the
// emergency for "k" and declares another.
type Step = turn(k: Listing, j: Listing, is_late: Bool) | reboot | redeclare | hand_over

fn updates_for(id: Label, listing: Listing, boot: Label) -> List<Update> {
  match listing {
    :absent => []
    :installing => [listed(id, none)]
    :installed => [listed(id, boot)]
    :cleared => [listed(id, "earlier")]
  }
}

test "a laptop that was seen to need an emergency's restart is listed until that ends" (
  steps: [Step; 16],
) {
  set_time_limit(120s)
  with_server(() => {
    var office = set_up_office("ann"), path = office.declare("k")
    bob_id = hire(office.admin, "bob")

    // `since` has what each report said of "k", since the declaration and the last restart's end.
    var since = List<Listing>(), reported_boot = copy office.next.boot
    for i, step in steps {
      match step {
        :turn(k, j, is_late) => {
          boot = copy office.next.boot
          office.next.updates = updates_for("k", k, boot) + updates_for("j", j, boot)
          if is_late { move_clock(13h) }
          if office.report().json_at("restart") == "null" or boot != reported_boot { since = [] }
          reported_boot = boot
          since.push(k)
        }
        :reboot => office.next.boot = "boot {i}"
        :redeclare => {
          _ = office.admin.delete(path)
          path = office.declare("k")
          since = []
        }
        :hand_over => for id in [bob_id, office.owner_id] {
          expect office.hand_to(id).status() == 200
        }
      }

      expected: List<Text> = if since.is_empty() {
        ["ann's laptop not_heard_from"]
      } else if since.has(:installed) {
        ["ann's laptop awaiting_restart"]
      } else if since.last() == :installing {
        ["ann's laptop installing"]
      } else {
        []
      }

      expect office.exposed(path) == expected
    }
  })
}

test "a laptop stays exposed when it's given a new key, and leaves the lists when it's removed" {
  with_server(() => {
    var office = set_up_office("ann")
    _ = office.report()
    path = office.declare("kernel")
    move_clock(5m)
    since = office.report().text_at("restart.emergency.since")
    expect since.starts_with("2027-03-01T09:05")

    replaced = office.admin.post("/admin{office.path()}/key", "")
    expect office.exposed(path) == ["ann's laptop awaiting_restart"]

    office.laptop = anonymous().with_login(replaced, token_at: "key")
    office.next = Report { ..office.next, sequence: 1, updates: [] }
    held = office.report()
    expect held.text_at("reason") == "no_installed_updates"
    expect held.text_at("restart.emergency.since") == since
    expect office.exposed(path) == ["ann's laptop awaiting_restart"]

    expect office.admin.delete("/admin{office.path()}").status() == 204
    expect office.exposed(path).is_empty()
    expect office.admin.get("/admin/overdue").int_at("items.size") == 0
  })
}

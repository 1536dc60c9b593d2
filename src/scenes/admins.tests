// How one administrator takes over from another.
import json
import tasks
import server/members
import server/saved_state
import server/scenarios { Reply, TestClient, anonymous, as_user, checkpoint, start }
import ../main
import ../state { database }
import ./scenes { admin_settings, enroll, hire, login_of, set_up_office, signed_in, with_server }

with scenarios

fn start_with_admin(name: Str) {
  start(["ADMIN_NAME={name}", "ADMIN_PASSWORD={name} password"])
}

fn log_in(name: Str) -> Reply { anonymous().post("/login", login_of(name)) }

fn remove(admin: TestClient, id: Str) -> Reply { admin.delete("/admin/employees/{id}") }

fn reset(admin: TestClient, id: Str, password: Str) -> Reply {
  admin.put("/admin/employees/{id}/password", json.object().put("password", password).finish())
}

fn is_outranked(reply: Reply) -> Bool {
  reply.status() == 403 and reply.text_at("error") == "outranked"
}

test "a later administrator shuts out an earlier one, whose laptops' keys keep working" {
  with_server(() => {
    var office = set_up_office("ann")
    (root, root_id) = (copy office.admin, log_in("root").text_at("id"))
    roots_laptop = enroll(root, "root's laptop", root_id).text_at("id")
    start_with_admin("kim")
    (kim, kim_id) = (signed_in("kim"), log_in("kim").text_at("id"))
    for admin in [root, kim] {
      expect is_outranked(remove(admin, kim_id))
        and is_outranked(reset(admin, kim_id, "all mine now"))
    }

    expect reset(kim, root_id, "a new password").status() == 204
    expect root.get("/admin/laptops").status() == 401 and log_in("root").status() == 401
    expect office.report().status() == 200
    again = anonymous().post("/login", `{"name":"root","password":"a new password"}`)
    expect again.status() == 200

    expect remove(kim, root_id).text_at("error") == "has_laptops"
    expect kim.delete("/admin/laptops/{roots_laptop}").status() == 204
    expect remove(kim, root_id).status() == 204
    expect anonymous().with_login(again).get("/admin/laptops").status() == 401
    expect office.report().status() == 200

    start_with_admin("root")
    expect log_in("root").status() == 401 and office.report().status() == 200
    expect office.owner.get(office.path()).status() == 200 and log_in("ann").status() == 200
  })
}

test "has_laptops comes before outranked, and a removed administrator's name is only a name" {
  with_server(() => {
    (root, root_id) = (signed_in("root"), log_in("root").text_at("id"))
    start_with_admin("kim")
    (kim, kim_id) = (signed_in("kim"), log_in("kim").text_at("id"))
    _ = enroll(kim, "kim's laptop", kim_id)
    for admin in [root, kim] {
      refused = remove(admin, kim_id)
      expect refused.status() == 409 and refused.text_at("error") == "has_laptops"
      expect is_outranked(reset(admin, kim_id, "all mine now"))
    }

    expect remove(kim, root_id).status() == 204
    expect kim.post("/admin/employees", login_of("root")).status() == 201
    start_with_admin("root")
    employee = signed_in("root")
    expect employee.get("/laptops").status() == 200
    expect employee.get("/admin/laptops").status() == 403
  })
}

// Earlier releases gave every administrator role 1.
fn add_admin_as_before() {
  with saved_state.Store = database.open() {
    members.add_admin_from_env("ADMIN_NAME", "ADMIN_PASSWORD", database, 1)
    database.close()
  }
}

fn either_build() -> u8 {
  if Env.get("BUILD") == "old" {
    add_admin_as_before() catch _ { return 1 }
  }

  main.main()
}

test "administrators that an earlier release saved count as added together" {
  scenarios.run(either_build, settings: admin_settings + ["BUILD=old"], () => {
    start_with_admin("kim")
    start(["BUILD=new"])
    (root_id, kim_id) = (log_in("root").text_at("id"), log_in("kim").text_at("id"))
    expect is_outranked(remove(signed_in("root"), kim_id))
    expect is_outranked(remove(signed_in("kim"), root_id))

    start_with_admin("lee")
    start_with_admin("kim")
    expect is_outranked(remove(signed_in("kim"), log_in("lee").text_at("id")))
    for id in [root_id, kim_id] { expect remove(signed_in("lee"), id).status() == 204 }
  })
}

test "starting with an employee's name doesn't make them an administrator" {
  with_server(() => {
    _ = hire(signed_in("root"), "ann")
    start_with_admin("ann")
    expect signed_in("ann").get("/admin/laptops").status() == 403
  })
}

test "a start warns of ADMIN_NAME only if it's nobody who can administer" {
  (name, is_warned) = each(("root", false), ("kim", false), ("lee", false), ("ann", true))
  with_server(() => {
    _ = hire(signed_in("root"), "ann")
    start_with_admin("kim")
    since = checkpoint()
    start_with_admin(name)
    expect since.was_logged("no working admin") == is_warned
  })
}

test "when every administrator tries to remove every one at once, the latest is left" {
  with_server(() => {
    start_with_admin("kim")
    start_with_admin("lee")
    admins = [Name.root, :kim, :lee].map(name => admin_named(name))
    _ = simulate(only: [], () => {
      tasks.map_index(9, i => remove(admins[i / 3].client, admins[i % 3].id))
    })

    left = admins[2].client.get("/admin/employees")
    expect left.int_at("items.size") == 1 and left.text_at("items.0.name") == "lee"
  })
}

type Name = root | kim | lee | max

// `by` and `whom` count round the administrators who are left.
type Step = start_with(Name) | shut_out(by: u8, whom: u8, is_removal: Bool)

data Admin { name: Name, id: Text, client: TestClient }

fn admin_named(name: Name) -> Admin {
  login = log_in(name.name)
  Admin { name, id: login.text_at("id"), client: as_user(name.name).with_login(login) }
}

test "an administrator shuts out just those who were added before them" (steps: [Step; 12]) {
  set_time_limit(120s)
  with_server(() => {
    var admins: List<Admin> = [admin_named(:root)], used: List<Name> = [:root]
    for step in steps {
      match step {
        :start_with(name) => {
          start_with_admin(name.name)
          if not used.has(name) { admins.push(admin_named(name)) }
          used.push(name)
          expect (log_in(name.name).status() == 200) == admins.any(admin => admin.name == name)
        }
        :shut_out(by, whom, is_removal) => {
          (actor, at) = (Int(by) % admins.size, Int(whom) % admins.size)
          (client, target) = (copy admins[actor].client, copy admins[at])
          reply = if is_removal {
            remove(client, target.id)
          } else {
            reset(client, target.id, "{target.name} password")
          }

          if at >= actor {
            expect is_outranked(reply)
          } else {
            expect reply.status() == 204 and target.client.get("/admin/laptops").status() == 401
            if is_removal { _ = admins.remove(at) } else { admins[at] = admin_named(target.name) }
          }
        }
      }

      for admin in admins { expect admin.client.get("/admin/laptops").status() == 200 }
    }
  })
}

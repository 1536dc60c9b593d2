// Logging in and out, and the accounts that administrators make for employees.
import error
import json { Json }
import server/account
import server/http { Anyone, Created, NoLimit, Reply, Request, Response, SignedIn, Staff }
import server/members
import server/verbs { Verbs }
import ./paging { Page, Wanted }
import ./state { database }

pub fn add_routes(edit router: http.Router<Text>) {
  router.write("POST /logout", log_out)
  router.read("GET /admin/employees", list_employees)
  router.write("DELETE /admin/employees/:id", remove_employee)

  // These hash a password, so they get a longer time limit.
  router.with(members.slow, group => {
    group.write("POST /login", log_in)
    group.write("PUT /password", change_password)
    group.write("POST /admin/employees", add_employee)
    group.write("PUT /admin/employees/:id/password", reset_password)
  })
}

data Employee is Json { id: Text, name: Text }

// server/members limits the rate of logins itself.
fn log_in(_: Anyone<NoLimit>, request: Request) -> Response {
  members.log_in_by_name(request, database)
}

fn log_out(caller: SignedIn<Text>, request: Request) -> Response {
  members.log_out(request, caller, database)
}

data PasswordChange is Json { old_password: account.Password, password: account.Password }

fn change_password(caller: SignedIn<Text>, request: Request, change: PasswordChange) -> Response {
  members.new_password(
    request,
    caller,
    change.old_password,
    change.password,
    database,
    (_, member) => http.json_of(200, Employee { id: member.id, name: member.name }),
  )
}

fn list_employees(_: Staff<Text>, wanted: Wanted) -> Page<Employee> {
  page = database.members().list(wanted.from, wanted.limit)
  items = page.items.map(member => Employee { id: member.id, name: member.name })
  Page { items, next: page.next }
}

data NewEmployee is Json { name: Text, password: Text }

fn add_employee(admin: Staff<Text>, request: Request, new: NewEmployee) -> Response {
  password = members.hash_password(new.password, database)
  database.write(request, admin, (_, tx) => {
    member = members.add_account(edit tx, new.name, password, database)
    Created(Employee { id: member.id, name: member.name }).respond()
  })
}

data NewPassword is Json { password: Text }

fn reset_password(admin: Staff<Text>, request: Request, id: Str, new: NewPassword) -> Response {
  password = members.hash_password(new.password, database)
  database.write(request, admin, (_, tx) => {
    members.set_password(edit tx, id, password, members.as_staff(admin), database)
    http.empty(204)
  })
}

fn remove_employee(admin: Staff<Text>, request: Request, id: Str) -> Response {
  database.write(request, admin, (state, tx) => {
    if state.laptops.count_by(it => it.owner, id) > 0 {
      fail error.conflict("Remove this employee's laptops first.", code: "has_laptops")
    }

    state.preferences.remove(id)
    members.remove_account(edit tx, id, members.as_staff(admin), database)
    http.empty(204)
  })
}

// The routes by which administrators look after the company's laptops.
import error
import json { Json }
import server/http { Created, Reply, Request, Response, Staff }
import server/private_rows { Private }
import server/verbs { Verbs }
import ./access
import ./paging { Page, Wanted }
import ./state { database, Laptop, LaptopName }
import ./views { FleetLaptop }

pub fn add_routes(edit router: http.Router<Text>) {
  router.write("POST /admin/laptops", add_laptop)
  router.read("GET /admin/laptops", list_laptops)
  router.write("DELETE /admin/laptops/:id", remove_laptop)
}

// `owner` is an employee's id.
data NewLaptop is Json { name: LaptopName, owner: Text }
data Enrolled is Json { id: Text }

fn add_laptop(admin: Staff<Text>, request: Request, new: NewLaptop) -> Response {
  database.write(request, admin, (state, tx) => {
    owner = error.check_field("owner", tx.members.get(new.owner), "must be an employee's id")
    id = tx.new_id()
    state.laptops.insert(id, Private(owner.id, Laptop { name: new.name }))
    Created(Enrolled { id }).respond()
  })
}

fn list_laptops(admin: Staff<Text>, request: Request, wanted: Wanted) -> Page<FleetLaptop> {
  database.read(request, state => {
    page = state.laptops.all().page(wanted.from, wanted.limit, (id, stored) => {
      views.for_admin(id, stored.owner, access.read_as_admin(admin, stored))
    })

    Page { items: page.items, next: page.next }
  })
}

fn remove_laptop(admin: Staff<Text>, request: Request, id: Str) -> Response {
  database.write(request, admin, (state, _) => {
    if not state.laptops.has(id) { fail error.not_found() }
    state.laptops.remove(id)
    http.empty(204)
  })
}

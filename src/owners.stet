// The routes by which employees see their own laptops.
import server/http { Request, SignedIn }
import server/verbs { Verbs }
import ./access
import ./paging { Page, Wanted }
import ./state { database }
import ./views { OwnLaptop }

pub fn add_routes(edit router: http.Router<Text>) {
  router.read("GET /laptops", list_laptops)
  router.read("GET /laptops/:id", show_laptop)
}

fn list_laptops(caller: SignedIn<Text>, request: Request, wanted: Wanted) -> Page<OwnLaptop> {
  database.read(request, state => {
    rows = state.laptops.all_with_key(it => it.owner, caller.id)
    page = rows.page(wanted.from, wanted.limit, (id, stored) => {
      views.for_owner(id, try access.read_as_owner(caller, stored))
    })

    Page { items: page.items, next: page.next }
  })
}

fn show_laptop(caller: SignedIn<Text>, id: Str) -> OwnLaptop {
  views.for_owner(id, access.own_laptop(database.state(), caller, id))
}

// The routes by which administrators look after the company's laptops.
import error
import json { Json }
import server/http { Created, Reply, Request, Response, Staff }
import server/private_rows { Private }
import server/verbs { Verbs }
import ./state { database, Laptop, LaptopName }

pub fn add_routes(edit router: http.Router<Text>) {
  router.write("POST /admin/laptops", add_laptop)
}

// `owner` is an employee's id.
data NewLaptop is Json { name: LaptopName, owner: Text }
data Enrolled is Json { id: Text }

fn add_laptop(admin: Staff<Text>, request: Request, new: NewLaptop) -> Response {
  database.write(request, admin, (state, tx) => {
    owner = error.check_field("owner", tx.members.get(new.owner), "must be an employee's id")
    id = tx.new_id()
    state.laptops.insert(id, Private(owner.id, Laptop { name: new.name }))
    Created(Enrolled { id }).respond()
  })
}

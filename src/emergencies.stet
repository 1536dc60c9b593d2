// The routes by which administrators declare and close emergencies.
import error
import json { Json }
import server/http { Created, Reply, Request, Response, Staff }
import server/verbs { Verbs }
import ./emergency { Emergency, Message }
import ./paging { Page, Wanted }
import ./policy
import ./report { Label }
import ./state { database }
import ./views { EmergencyView }

pub fn add_routes(edit router: http.Router<Text>) {
  router.write("POST /admin/emergencies", declare)
  router.read("GET /admin/emergencies", list_open)
  router.write("DELETE /admin/emergencies/:id", close)
}

data NewEmergency is Json { update: Label, message: Message }

fn declare(admin: Staff<Text>, request: Request, new: NewEmergency) -> Response {
  database.write(request, admin, (state, tx) => {
    id = tx.new_id()
    declared = Emergency { update: new.update, message: new.message, declared_at: tx.now }
    if state.emergencies.has_conflict(id, declared) {
      fail error.conflict("That update already has an open emergency.", code: "already_declared")
    }

    if state.emergencies.size() >= policy.max_emergencies {
      fail error.conflict("Too many emergencies are open. Close one first.", code: "too_many")
    }

    state.emergencies.insert(id, declared)
    Created(views.emergency_view(id, declared)).respond()
  })
}

fn list_open(_: Staff<Text>, request: Request, wanted: Wanted) -> Page<EmergencyView> {
  database.read(request, state => {
    page = state.emergencies.all()
      .page(wanted.from, wanted.limit, (id, open) => { views.emergency_view(id, open) })

    Page { items: page.items, next: page.next }
  })
}

fn close(admin: Staff<Text>, request: Request, id: Str) -> Response {
  database.write(request, admin, (state, _) => {
    if not state.emergencies.has(id) { fail error.not_found() }
    state.emergencies.remove(id)
    http.empty(204)
  })
}

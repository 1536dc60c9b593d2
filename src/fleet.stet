// The routes by which administrators look after the company's laptops.
import error
import format
import json { Json }
import system
import server/api_keys
import server/auth
import server/http { Created, Reply, Request, Response, Staff }
import server/members { Member, Members }
import server/private_rows { Private }
import server/store
import server/verbs { Verbs }
import ./access
import ./exposure
import ./paging { Page, Wanted }
import ./state { database, Laptop, LaptopName, State }
import ./views { ExposedLaptop, FleetLaptop }

pub fn add_routes(edit router: http.Router<Text>) {
  router.write("POST /admin/laptops", add_laptop)
  router.read("GET /admin/laptops", list_laptops)
  router.read("GET /admin/overdue", list_overdue)
  router.read("GET /admin/emergencies/:id/laptops", list_exposed)
  router.write("DELETE /admin/laptops/:id", remove_laptop)
  router.write("POST /admin/laptops/:id/key", replace_key)
  router.write("PUT /admin/laptops/:id/owner", hand_over)
}

// `owner` is an employee's id.
data NewLaptop is Json { name: LaptopName, owner: Text }
data Enrolled is Json { id: Text }

// The reply has the laptop's key, which is never shown again.
fn add_laptop(admin: Staff<Text>, request: Request, new: NewLaptop) -> Response {
  (caller, token) = (http.caller_of_staff(admin), auth.new_token())
  database.write(request, admin, (state, tx) => {
    owner = error.check_field("owner", tx.members.get(new.owner), "must be an employee's id")
    id = tx.new_id()
    key = api_keys.add(edit tx, caller, "laptop", token, rights: :team(id))
    state.laptops.insert(id, Private(owner.id, Laptop { name: new.name, key_id: key.id }))
    Created(Enrolled { id }).respond().with_token("key", token)
  })
}

// This is for a key that has leaked, or a laptop that has lost its key or its sequence. The pending
// restart is kept, and the sequence starts again.
fn replace_key(admin: Staff<Text>, request: Request, id: Str) -> Response {
  (caller, token) = (http.caller_of_staff(admin), auth.new_token())
  database.write(request, admin, (state, tx) => {
    stored = error.found(state.laptops.get(id))
    api_keys.revoke_team_keys(edit tx, id)
    key = api_keys.add(edit tx, caller, "laptop", token, rights: :team(id))
    laptop = Laptop { ..access.read_as_admin(admin, stored), key_id: key.id, last_sequence: 0 }
    state.laptops.put(id, Private(stored.owner, laptop))
    Created(Enrolled { id }).respond().with_token("key", token)
  })
}

data NewOwner is Json { owner: Text }

// The body is read later, so that an unknown laptop gets 404 whatever is in it.
fn hand_over(admin: Staff<Text>, request: Request, id: Str, new: http.Later<NewOwner>) -> Response {
  database.write(request, admin, (state, tx) => {
    if not state.laptops.has(id) { fail error.not_found() }
    owner = error.check_field("owner", tx.members.get(new.read().owner), "must be an employee's id")
    save_handover(edit state, admin, id, owner, tx.now)
  })
}

// Makes the laptop this employee's, unless it is already, and replies with the laptop.
pub fn save_handover(
  edit state: State,
  admin: Staff<Text>,
  id: Str,
  owner: Member,
  now: Moment,
) -> Response {
  claim succeeds == ((old state).laptops.row(id) is not none)
  claim if (old state).laptops.row(id)?.owner == owner.id { identical(state, old state) }

  // The laptop is handed over once. That's saved, and the reply is made from it.
  claim if succeeds
      and (old state).laptops.row(id)?.owner is some(from)
      and (old state).saved_laptop(id) is some(was) {
    handed = if from == owner.id { was } else { was.handed_over(from, owner.id, now) }

    state.laptops.row(id)?.owner == owner.id
      and state.saved_laptop(id) == handed
      and state.laptops.differs_only_at(old state.laptops, id)
      and identical(result, http.json_of(200, views.for_admin(id, owner, handed, now)))
  }

  stored = error.found(state.laptops.get(id))
  var laptop = access.read_as_admin(admin, stored)
  if stored.owner != owner.id {
    laptop = laptop.handed_over(stored.owner, owner.id, now)
    state.laptops.put(id, Private(owner.id, laptop))
  }

  http.json_of(200, views.for_admin(id, owner, laptop, now))
}

// All that it takes to show a laptop in an administrator's list. Only `read_list` makes one.
data Survey { now: Moment, people: Frozen<Members> }

// Accounts can't be read at the same moment as laptops, so this reads them just before.
fn read_list<Item: Copy + Owned>(
  request: Request,
  page_of: pure fn(State, Survey) -> store.Page<Item> fails error.Error,
) -> Page<Item> {
  survey = Survey { now: Clock.now(), people: database.members() }
  database.read(request, state => {
    page = page_of(state, survey)
    Page { items: page.items, next: page.next }
  })
}

// An owner is missing only if they were hired and given their laptop between those two reads.
fn Survey.view(self, id: Str, owner_id: Str, laptop: Laptop) -> FleetLaptop {
  owner =
    @people.get(owner_id) else fail error.unavailable("a laptop's owner has only just been added")
  views.for_admin(id, owner, laptop, @now)
}

fn list_laptops(admin: Staff<Text>, request: Request, wanted: Wanted) -> Page<FleetLaptop> {
  read_list(request, (state, survey) => {
    state.laptops.all().page(wanted.from, wanted.limit, (id, stored) => {
      survey.view(id, stored.owner, access.read_as_admin(admin, stored))
    })
  })
}

// The longest overdue come first.
fn list_overdue(admin: Staff<Text>, request: Request, wanted: Wanted) -> Page<FleetLaptop> {
  read_list(request, (state, survey) => {
    rows = state.laptops.all_by(it => it.due).through(survey.now)
    rows.page(wanted.from, wanted.limit, (id, stored) => {
      survey.view(id, stored.owner, access.read_as_admin(admin, stored))
    })
  })
}

fn list_exposed(
  admin: Staff<Text>,
  request: Request,
  id: Str,
  wanted: Wanted,
) -> Page<ExposedLaptop> {
  read_list(request, (state, survey) => {
    if not state.emergencies.has(id) { fail error.not_found() }

    // With the usual `max_bytes`, laptops that have many updates would make a page short.
    rows = state.laptops.all()
    rows.page(wanted.from, wanted.limit, max_bytes: system.no_limit, (laptop_id, stored) => {
      laptop = access.read_as_admin(admin, stored)
      status = try exposure.status_for(laptop.exposures, id)
      ExposedLaptop { laptop: format.Flat(survey.view(laptop_id, stored.owner, laptop)), status }
    })
  })
}

fn remove_laptop(admin: Staff<Text>, request: Request, id: Str) -> Response {
  database.write(request, admin, (state, tx) => {
    if not state.laptops.has(id) { fail error.not_found() }
    state.laptops.remove(id)
    api_keys.revoke_team_keys(edit tx, id)
    http.empty(204)
  })
}

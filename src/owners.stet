// The routes by which employees see their own laptops, and say when they may restart. Each handler
// only passes its inputs to a function that privacy.stet's proofs cover, so put new logic there.
import error
import json { Json }
import server/http { Request, Response, SignedIn }
import server/private_rows { Private }
import server/verbs { Verbs }
import ./access
import ./paging { Page, Wanted }
import ./preferences { Days, Preferences, Times }
import ./restart { Refusal }
import ./state { database, Laptop, State }
import ./tracker { Tracker }
import ./views { OwnLaptop }

pub fn add_routes(edit router: http.Router<Text>) {
  router.read("GET /preferences", show_preferences)
  router.write("PUT /preferences", set_preferences)
  router.read("GET /laptops", list_laptops)
  router.read("GET /laptops/:id", show_laptop)
  router.write("POST /laptops/:id/deferrals", defer)
  router.write("PUT /laptops/:id/booking", book)
  router.write("DELETE /laptops/:id/booking", cancel_booking)
}

pub data Stated { days: Days, times: Times }
pub Stated is Json

fn show_preferences(caller: SignedIn<Text>) -> Stated {
  preferences_reply(database.state(), caller)
}

pub fn preferences_reply(state: State, caller: SignedIn<Text>) -> Stated {
  Preferences { days, times } = access.own_preferences(state, caller)
  Stated { days, times }
}

fn set_preferences(caller: SignedIn<Text>, request: Request, stated: Stated) -> Response {
  database.write(request, caller, (state, tx) => {
    preferences = Preferences { days: stated.days, times: stated.times }
    state.preferences.put(tx.user_id, Private(tx.user_id, preferences))
    http.json_of(200, stated)
  })
}

fn list_laptops(caller: SignedIn<Text>, request: Request, wanted: Wanted) -> Page<OwnLaptop> {
  now = Clock.now()
  database.read(request, state => list_reply(state, caller, wanted, now))
}

pub fn list_reply(
  state: State,
  caller: SignedIn<Text>,
  wanted: Wanted,
  now: Moment,
) -> Page<OwnLaptop> {
  claim if succeeds {
    every item in result.items {
      state.laptops.row(item.id)?.owner == caller.id
        and state.saved_laptop(item.id) is some(laptop)
        and item == views.for_owner(item.id, laptop, state.saved_preferences(caller.id), now)
    }
  }

  preferences = access.own_preferences(state, caller)
  rows = state.laptops.all_with_key(it => it.owner, caller.id)
  page = rows.page(wanted.from, wanted.limit, (id, stored) => {
    views.for_owner(id, try access.read_as_owner(caller, stored), preferences, now)
  })

  Page { items: page.items, next: page.next }
}

fn show_laptop(caller: SignedIn<Text>, id: Str) -> OwnLaptop {
  laptop_reply(database.state(), caller, id, Clock.now())
}

pub fn laptop_reply(state: State, caller: SignedIn<Text>, id: Str, now: Moment) -> OwnLaptop {
  laptop = access.own_laptop(state, caller, id)
  views.for_owner(id, laptop, access.own_preferences(state, caller), now)
}

fn defer(caller: SignedIn<Text>, request: Request, id: Str) -> Response {
  change_restart(caller, request, id, :defer)
}

data Booking is Json { at: Moment }

fn book(caller: SignedIn<Text>, request: Request, id: Str, booking: Booking) -> Response {
  change_restart(caller, request, id, :book(booking.at))
}

fn cancel_booking(caller: SignedIn<Text>, request: Request, id: Str) -> Response {
  change_restart(caller, request, id, :cancel_booking)
}

pub type Choice = defer | book(Moment) | cancel_booking

fn change_restart(caller: SignedIn<Text>, request: Request, id: Str, choice: Choice) -> Response {
  // A repeated request skips the write and gets its first reply, even after a handover.
  _ = access.own_laptop(database.state(), caller, id)
  database.write(request, caller, (state, tx) => {
    // The store's rules are about `tx.user_id`, and their proofs can't tell that it's the caller.
    if tx.user_id != caller.id { panic("a route's change is made for its caller") }
    save_choice(edit state, caller, id, choice, tx.now)
  })
}

// Makes one change to the restart of the caller's laptop, and replies with the laptop.
pub fn save_choice(
  edit state: State,
  caller: SignedIn<Text>,
  id: Str,
  choice: Choice,
  now: Moment,
) -> Response {
  // Only the owner can make a choice, and only the tracker can refuse theirs.
  claim succeeds
    == ((old state).laptops.row(id)?.owner == caller.id
      and after_choice((old state).saved_laptop(id)?.tracker, choice, now) is not none)

  // The changed tracker is saved, and the reply is made from what was saved.
  claim if succeeds and (old state).saved_laptop(id) is some(was) {
    state.saved_laptop(id) == Laptop { ..was, tracker: after_choice(was.tracker, choice, now) }
      and state.laptops.differs_only_at(old state.laptops, id)
  }

  claim if succeeds and state.saved_laptop(id) is some(saved) {
    view = views.for_owner(id, saved, state.saved_preferences(caller.id), now)
    identical(result, http.json_of(200, view))
  }

  var laptop = access.own_laptop(state, caller, id)
  edit tracker = laptop.tracker else fail conflict(:no_restart_needed)
  apply(edit tracker, choice, now) catch refusal { fail conflict(refusal) }
  state.laptops.put(id, Private(caller.id, laptop))
  http.json_of(200, views.for_owner(id, laptop, access.own_preferences(state, caller), now))
}

fn apply(edit tracker: Tracker, choice: Choice, now: Moment) {
  match choice {
    :defer => tracker.defer(now)
    :book(at) => tracker.book(at, now)
    :cancel_booking => tracker.cancel_booking()
  }
}

// This is only for the claims above. It doesn't call `apply`, or a slip there would change them
// too.
fn after_choice(saved: Tracker?, choice: Choice, now: Moment) -> Tracker? {
  var tracker = try saved
  match choice {
    :defer => tracker.defer(now) catch _ { return none }
    :book(at) => tracker.book(at, now) catch _ { return none }
    :cancel_booking => tracker.cancel_booking() catch _ { return none }
  }

  tracker
}

fn conflict(refusal: Refusal) -> error.Error {
  error.conflict("{refusal.message}", code: "{refusal}")
}

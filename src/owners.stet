// The routes by which employees see their own laptops, and say when they may restart.
import error
import json { Json }
import server/http { Request, Response, SignedIn }
import server/private_rows { Private }
import server/verbs { Verbs }
import ./access
import ./paging { Page, Wanted }
import ./preferences { Days, Preferences, Times }
import ./restart { Refusal }
import ./state { database }
import ./tracker { Tracker }
import ./views { OwnLaptop }

pub fn add_routes(edit router: http.Router<Text>) {
  router.read("GET /preferences", show_preferences)
  router.write("PUT /preferences", set_preferences)
  router.read("GET /laptops", list_laptops)
  router.read("GET /laptops/:id", show_laptop)
  router.write("POST /laptops/:id/deferrals", defer)
  router.write("PUT /laptops/:id/booking", book)
  router.write("DELETE /laptops/:id/booking", cancel_booking)
}

data Stated is Json { days: Days, times: Times }

fn show_preferences(caller: SignedIn<Text>) -> Stated {
  Preferences { days, times } = access.own_preferences(database.state(), caller)
  Stated { days, times }
}

fn set_preferences(caller: SignedIn<Text>, request: Request, stated: Stated) -> Response {
  database.write(request, caller, (state, tx) => {
    preferences = Preferences { days: stated.days, times: stated.times }
    state.preferences.put(tx.user_id, Private(tx.user_id, preferences))
    http.json_of(200, stated)
  })
}

fn list_laptops(caller: SignedIn<Text>, request: Request, wanted: Wanted) -> Page<OwnLaptop> {
  now = Clock.now()
  database.read(request, state => {
    preferences = access.own_preferences(state, caller)
    rows = state.laptops.all_with_key(it => it.owner, caller.id)
    page = rows.page(wanted.from, wanted.limit, (id, stored) => {
      views.for_owner(id, try access.read_as_owner(caller, stored), preferences, now)
    })

    Page { items: page.items, next: page.next }
  })
}

fn show_laptop(caller: SignedIn<Text>, id: Str) -> OwnLaptop {
  state = database.state()
  laptop = access.own_laptop(state, caller, id)
  views.for_owner(id, laptop, access.own_preferences(state, caller), Clock.now())
}

fn defer(caller: SignedIn<Text>, request: Request, id: Str) -> Response {
  change_restart(caller, request, id, (tracker, now) => tracker.defer(now))
}

data Booking is Json { at: Moment }

fn book(caller: SignedIn<Text>, request: Request, id: Str, booking: Booking) -> Response {
  change_restart(caller, request, id, (tracker, now) => tracker.book(booking.at, now))
}

fn cancel_booking(caller: SignedIn<Text>, request: Request, id: Str) -> Response {
  change_restart(caller, request, id, (tracker, _) => tracker.cancel_booking())
}

// Makes one change to the restart of the caller's laptop, and replies with the laptop.
inline fn change_restart(
  caller: SignedIn<Text>,
  request: Request,
  id: Str,
  change: pure fn(edit Tracker, Moment) fails Refusal,
) -> Response {
  database.write(request, caller, (state, tx) => {
    var laptop = access.own_laptop(state, caller, id)
    edit tracker = laptop.tracker else fail conflict(:no_restart_needed)
    change(edit tracker, tx.now) catch refusal { fail conflict(refusal) }
    state.laptops.put(id, Private(caller.id, laptop))
    http.json_of(200, views.for_owner(id, laptop, access.own_preferences(state, caller), tx.now))
  })
}

fn conflict(refusal: Refusal) -> error.Error {
  error.conflict("{refusal.message}", code: "{refusal}")
}

// Who may see what. Handlers look inside rows only through these functions.
import error
import server/api_keys
import server/http { SignedIn, Staff }
import server/members { Member }
import server/private_rows { Private }
import server/saved_state { Tx }
import ./preferences { Preferences }
import ./state { admin_role, Laptop, State }

// Returns none unless the row is the caller's own.
pub fn read_as_owner<T: Copy + Owned>(caller: SignedIn<Text>, stored: Private<T>) -> T? {
  claim (result is not none) == (stored.owner == caller.id)

  stored.read(private_rows.read_as(caller.id))
}

// Someone else's laptop gets 404, as if it didn't exist. That goes for administrators too, who
// have routes of their own.
pub fn own_laptop(state: State, caller: SignedIn<Text>, id: Str) -> Laptop {
  error.found(read_as_owner(caller, error.found(state.laptops.get(id))))
}

pub fn own_preferences(state: State, caller: SignedIn<Text>) -> Preferences {
  stored = state.preferences.get(caller.id) else return preferences.usual()
  read_as_owner(caller, stored) else panic("preferences are kept under their owner's id")
}

// An administrator may see every laptop.
pub fn read_as_admin(_: Staff<Text>, stored: Private<Laptop>) -> Laptop {
  stored.read(private_rows.read_as(stored.owner)) else panic("a row's owner can read it")
}

// Staff can remove, or reset the password of, only those whose role is lower than their own. So
// each new administrator gets a higher one than anyone who's already there.
pub fn role_for_new_admin(everyone: [Member]) -> Int {
  claim result >= admin_role and every member in everyone { member.role < result }

  max((everyone.max_by(member => member.role)?.role else 0) + 1, admin_role)
}

// A laptop that has signed in with its key, and all that it may see.
pub data Reporter { id: Text, owner: Text, laptop: Laptop, preferences: Preferences }

pub fn reporter(state: State, tx: Tx, caller: SignedIn<Text>) -> Reporter {
  id = api_keys.team_of(tx.members, caller) else fail error.new(401, code: "key_revoked")
  stored = state.laptops.get(id) else panic("a laptop's key is revoked when it's removed")
  reader = private_rows.read_as(stored.owner)
  laptop = stored.read(reader) else panic("a row's owner can read it")
  if not laptop.has_key(tx.user_id) { fail error.new(401, code: "key_revoked") }

  stated = state.preferences.get(stored.owner) else Private(stored.owner, preferences.usual())
  Reporter {
    id,
    owner: stored.owner,
    laptop,
    preferences: stated.read(reader) else panic("preferences are kept under their owner's id"),
  }
}

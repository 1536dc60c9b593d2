// The stored data, and the rules that it follows. Rows are kept in memory, and each change is
// synced to a log on disk before its response is sent.
import server/private_rows { Private }
import server/saved_state { Tx }
import server/store

// An employee's role is 0.
pub const admin_role = 1

pub type LaptopName = Text where 1 <= it.size <= 200

pub data Laptop { name: LaptopName }

pub data LaptopIndexes { owner: store.Index<Text> }

pub LaptopIndexes is store.Indexes<Text, Private<Laptop>> {
  fn add_keys(edit self, _id: Text, stored: Private<Laptop>) { @owner.add(stored.owner) }
}

// Each row is private to an employee, and can only be read through access.stet.
pub type State {
  pub laptops: store.Table<Text, Private<Laptop>, store.InMemory, LaptopIndexes> = store.Table(),
}

pub State is store.Tables

pub const database = saved_state.Database<State>.new()

pub State is saved_state.Stored {
  keeps_members = true

  // This runs after every change, whichever route made it. If a rule is broken, nothing is saved.
  fn rules(before: State, after: State, edit tx: Tx) {
    State { laptops } = after  // A new table won't compile until it's listed here.

    owners_are_kept = laptops.all_changes(
      before.laptops,
      (_, was, now) => tx.role >= admin_role or was?.owner == now?.owner,
    )

    tx.guard_rule("only an administrator adds, removes or reassigns a laptop", owners_are_kept)
  }
}

// The stored data, and the rules that every change to it has to follow.
import error
import server/saved_state { Tx }
import server/store
import ./names { Title }

// The server's role for the operator, who sets up brands.
pub const operator_role = 1

pub data Brand { name: Title }

// A manager writes posts and offers. An app is the brand's own backend, which acts for its readers.
pub type Role = manager | app

pub data Key { brand: Text, role: Role, label: Title, hash: Text }
pub data KeyIndexes { hash: store.Index<Text>, brand: store.Index<Text> }

pub KeyIndexes is store.Indexes<Text, Key> {
  fn add_keys(edit self, _id: Text, key: Key) {
    @hash.add_unique(key.hash)
    @brand.add(key.brand)
  }
}

pub type State {
  pub brands: store.Table<Text, Brand> = store.Table(),
  pub keys: store.Table<Text, Key, store.InMemory, KeyIndexes> = store.Table(),
}

pub State is store.Tables

pub const database = saved_state.Database<State>.new()

pub State is saved_state.Stored {
  fn check_caller(self, user: saved_state.AppUser, _now: Moment) {
    if user.key_hash is not none and not @keys.has(user.id) {
      fail error.new(401, code: "key_revoked")
    }
  }

  fn rules(before: State, after: State, edit tx: Tx) {
    // A new table won't compile until it's listed here.
    State { brands, keys } = after

    is_operator = tx.role >= operator_role
    tx.guard_rule(
      "only the operator sets up brands and keys",
      brands.all_changes(before.brands, (_, _, _) => is_operator)
        and keys.all_changes(before.keys, (_, _, _) => is_operator),
    )
  }
}

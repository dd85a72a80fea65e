// The stored data, and the rules that every change to it has to follow.
import server/saved_state { Tx }
import server/store
import ./names { Title }

// The server's role for the operator, who sets up brands.
pub const operator_role = 1

pub data Brand { name: Title }

pub type State { pub brands: store.Table<Text, Brand> = store.Table() }
pub State is store.Tables

pub const database = saved_state.Database<State>.new()

pub State is saved_state.Stored {
  fn rules(before: State, after: State, edit tx: Tx) {
    // A new table won't compile until it's listed here.
    State { brands } = after

    is_operator = tx.role >= operator_role
    tx.guard_rule(
      "only the operator sets up brands",
      brands.all_changes(before.brands, (_, _, _) => is_operator),
    )
  }
}

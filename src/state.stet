// The stored data, and the rules that it follows. Rows are kept in memory, and each change is
// synced to a log on disk before its response is sent.
import server/private_rows { Private }
import server/saved_state { Tx }
import server/store
import ./register { Register }

// A register is one row, since it's small, seldom changes, and every report needs all of it. Its
// key is its id, which is also the row's `owner`.
pub type State {
  pub registers: store.Table<Text, Private<Register>, store.InMemory, RegisterIndexes> =
    store.Table(),
}

pub State is store.Tables

pub data RegisterIndexes { member: store.Index<Text> }

pub RegisterIndexes is store.Indexes<Text, Private<Register>> {
  fn add_keys(edit self, _id: Text, stored: Private<Register>) {
    for _, seat in stored.read_for_index(@member).roster.seats { @member.add(seat.member) }
  }
}

pub const database = saved_state.Database<State>.new()

pub State is saved_state.Stored {
  keeps_members = true

  // This runs after every change, whichever route made it. If a rule is broken, nothing is saved.
  fn rules(before: State, after: State, edit tx: Tx) {
    // A new table won't compile until it's listed here.
    State { registers } = after

    only_allowed = registers.all_changes(before.registers, (id, old_row, new_row) => {
      reader = private_rows.read_as(id)
      is_allowed_change(tx.user_id, old_row?.read(reader), new_row?.read(reader))
    })

    tx.guard_rule("only its administrators can change a register", only_allowed)

    tx.guard_rule(
      "a member belongs to at most 20 registers",
      registers.count_by(it => it.member, tx.user_id) <= 20,
      message: "You already belong to 20 registers.",
    )
  }
}

fn is_allowed_change(member: Str, before: read Register?, after: read Register?) -> Bool {
  register = before else after else return false
  register.roster.is_administrator(member)
}

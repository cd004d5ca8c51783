// The stored data, and the rules that it follows. Rows are kept in memory, and each change is
// synced to a log on disk before its response is sent.
import server/private_rows { Private }
import server/saved_state { Tx }
import server/store
import ./inventory { Inventory }
import ./register { Register }
import ./roster { CodeHash, Roster }
import ./words { Key }

// A register is one row, since it's small, seldom changes, and every report needs all of it. Its
// key is its id, which is also the row's `owner`.
pub type State {
  pub registers: store.Table<Text, Private<Register>, store.InMemory, RegisterIndexes> =
    store.Table(),
}

pub State is store.Tables

pub data RegisterIndexes { member: store.Index<Text>, invitation: store.Index<CodeHash> }

pub RegisterIndexes is store.Indexes<Text, Private<Register>> {
  fn add_keys(edit self, _id: Text, stored: Private<Register>) {
    for _, seat in stored.read_for_index(@member).roster.seats { @member.add(seat.member) }
    for _, invitation in stored.read_for_index(@invitation).roster.invitations {
      @invitation.add_unique(invitation.code_hash)
    }
  }
}

pub const database = saved_state.Database<State>.new()

pub State is saved_state.Stored {
  keeps_members = true

  // This runs after every change, whichever route made it. If a rule is broken, nothing is saved.
  fn rules(before: State, after: State, edit tx: Tx) {
    // A new table won't compile until it's listed here.
    State { registers } = after

    only_allowed = registers.all_changes(before.registers, (id, old_row, new_row) => {
      reader = private_rows.read_as(id)
      is_allowed_change(tx.user_id, old_row?.read(reader), new_row?.read(reader))
    })

    tx.guard_rule("only administrators change more than their own part of a register", only_allowed)

    only_holders_confirm = registers.all_changes(before.registers, (id, old_row, new_row) => {
      reader = private_rows.read_as(id)
      confirms_only_own(tx.user_id, tx.now, old_row?.read(reader), new_row?.read(reader))
    })

    tx.guard_rule("a confirmation comes from its holder, and expires on time", only_holders_confirm)

    // Otherwise someone who has left would get the seat of the next person who's given their key.
    seats_are_for_people = registers.all_changes(before.registers, (id, _, new_row) => {
      register = new_row?.read(private_rows.read_as(id)) else return true
      people = register.roster.seats.keys() + register.roster.invitations.keys()
      people.all(person => register.inventory.kind_of(person) == :person)
    })

    tx.guard_rule("each seat and invitation is for a recorded person", seats_are_for_people)

    tx.guard_rule(
      "a member belongs to at most 20 registers",
      registers.count_by(it => it.member, tx.user_id) <= 20,
      message: "You already belong to 20 registers.",
    )
  }
}

fn is_allowed_change(member: Str, before: read Register?, after: read Register?) -> Bool {
  old_register = before else return after is some(made) and made.roster.is_administrator(member)
  if old_register.roster.is_administrator(member) { return true }

  new_register = after else return false
  Register { name, confirmation_days, inventory, roster } = new_register
  name == old_register.name
    and confirmation_days == old_register.confirmation_days
    and changes_only_own_confirmations(
      old_register.roster.seat_of(member)?.0,
      old_register.inventory,
      inventory,
    )
    and changes_only_own_seat(member, old_register.roster, roster)
}

fn changes_only_own_confirmations(person: Key?, before: Inventory, after: Inventory) -> Bool {
  // A new field won't compile until it's listed here.
  Inventory { entries, combinations, holdings, withdrawals } = after
  entries == before.entries
    and combinations == before.combinations
    and withdrawals == before.withdrawals
    and holdings.keys() == before.holdings.keys()
    and holdings.all((id, holding) => id.1 == person or holding == before.holdings[id])
}

// A member may take a trustee's seat that was offered, or give up their own.
fn changes_only_own_seat(member: Str, before: Roster, after: Roster) -> Bool {
  before.seats.all((person, seat) => seat.member == member or after.seats.get(person) == seat)
    and after.seats.all((person, seat) => {
      before.seats.get(person) == seat
        or (before.invitations.has(person) and seat.member == member and seat.role is :trustee)
    })
    and after.invitations == before.invitations.filter((person, _) => not after.seats.has(person))
}

// This holds for administrators too.
fn confirms_only_own(
  member: Str,
  now: Moment,
  before: read Register?,
  after: read Register?,
) -> Bool {
  register = after else return true
  register.inventory.holdings.all(((object, person), holding) => {
    until = holding.confirmed_until else return true
    if before?.inventory.holdings.get((object, person)) == holding { return true }
    register.roster.seats.get(person)?.member == member
      and until <= now + 24h * register.confirmation_days
  })
}

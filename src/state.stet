// The stored data, and the rules that it follows. Rows are kept in memory, and each change is
// synced to a log on disk before its response is sent.
import error
import server/http { Request, Response, SignedIn }
import server/private_rows { Private }
import server/saved_state { Tx }
import server/slots
import server/store
import ./inventory { Inventory }
import ./register { Register }
import ./roster { CodeHash, Roster, is_own_seat_change }
import ./words { Key }

// A register is one row, since it's small, seldom changes, and every report needs all of it. Its
// key is its id, which is also the row's `owner`.
pub type State {
  pub registers: store.Table<Text, Private<Register>, store.InMemory, RegisterIndexes> =
    store.Table(),
}

pub State is store.Tables

pub data RegisterIndexes { member: store.Index<Text>, invitation: store.Index<CodeHash> }

pub RegisterIndexes is store.Indexes<Text, Private<Register>> {
  fn add_keys(edit self, _id: Text, stored: Private<Register>) {
    claim every _, seat in stored.read_for_index(@member).roster.seats { @member.has(seat.member) }

    for _, seat in stored.read_for_index(@member).roster.seats { @member.add(seat.member) }
    for _, invitation in stored.read_for_index(@invitation).roster.invitations {
      @invitation.add_unique(invitation.code_hash)
    }
  }
}

pub const database = saved_state.Database<State>.new()

// Makes a route's change, once no other is under way. A change saves a whole register, and if
// several overlap, the log grows faster than the store rewrites it. Waiting members take turns.
pub inline fn write_in_turn(
  request: Request,
  caller: SignedIn<Text>,
  change: saved_state.Edit<State, Response>,
) -> Response {
  slots.run_when_free("changes", () => 1, 10s, () => database.write(request, caller, change))
    else fail error.unavailable("Too many changes are waiting.", code: "busy")
}

pub State is saved_state.Stored {
  keeps_members = true

  // This runs after every change, whichever route made it. If a rule is broken, nothing is saved.
  fn rules(before: State, after: State, edit tx: Tx) {
    // A new table won't compile until it's listed here.
    State { registers } = after

    only_allowed = registers.all_changes(before.registers, (id, old_row, new_row) => {
      reader = private_rows.read_as(id)
      is_allowed_change(tx.user_id, old_row?.read(reader), new_row?.read(reader))
    })

    kept_only_allowed = tx.keeps_rule(
      "only administrators change more than their own part of a register",
      only_allowed,
    )
    proved require kept_only_allowed

    only_holders_confirm = registers.all_changes(before.registers, (id, old_row, new_row) => {
      reader = private_rows.read_as(id)
      confirms_only_own(tx.user_id, tx.now, old_row?.read(reader), new_row?.read(reader))
    })

    kept_only_holders_confirm = tx.keeps_rule(
      "a confirmation comes from its holder, and expires on time",
      only_holders_confirm,
    )
    proved require kept_only_holders_confirm

    end_with_seats = registers.all_changes(before.registers, (id, old_row, new_row) => {
      reader = private_rows.read_as(id)
      old_register = old_row?.read(reader) else return true
      new_register = new_row?.read(reader) else return true
      confirmations_end_with_seats(old_register, new_register)
    })

    kept_end_with_seats =
      tx.keeps_rule("a confirmation ends with the seat that gave it", end_with_seats)
    proved require kept_end_with_seats

    // Otherwise someone who has left would get the seat of the next person who's given their key.
    seats_are_for_people = registers.all_changes(before.registers, (id, _, new_row) => {
      register = new_row?.read(private_rows.read_as(id)) else return true
      people = register.roster.seats.keys() + register.roster.invitations.keys()
      people.all(person => register.inventory.kind_of(person) == :person)
    })

    tx.guard_rule("each seat and invitation is for a recorded person", seats_are_for_people)

    tx.guard_rule(
      "a member belongs to at most 20 registers",
      registers.count_by(it => it.member, tx.user_id) <= 20,
      message: "You already belong to 20 registers.",
    )

    // Only the tests that break a rule on purpose skip this proof.
    if not tx.skips_proof {
      proved require if before.is_valid() { after.is_valid() }
    }
  }
}

// A new server starts like this, and every change keeps it so.
pub spec fn State.is_valid(self) -> Bool {
  every id: Text {
    if @registers.row(id)?.read(private_rows.read_as(id)) is some(register) { register.is_valid() }
  }
}

pub proof fn new_state_is_valid() { claim State {}.is_valid() }

// Nothing has changed but this member's own seat and confirmations.
spec fn is_own_change(member: Str, before: Register, after: Register) -> Bool {
  after.name == before.name
    and after.confirmation_days == before.confirmation_days
    and after.inventory.entries == before.inventory.entries
    and after.inventory.combinations == before.inventory.combinations
    and after.inventory.withdrawals == before.inventory.withdrawals
    and after.inventory.kept_in == before.inventory.kept_in
    and after.inventory.holdings.keys() == before.inventory.holdings.keys()
    and (every id, holding in after.inventory.holdings {
      before.inventory.holdings.get(id) == holding
        or before.roster.seats.get(id.1)?.member == member
    })
    and is_own_seat_change(member, before.roster, after.roster)
}

fn is_allowed_change(member: Str, before: read Register?, after: read Register?) -> Bool {
  claim if before is some(was) and not was.roster.is_administrator(member) {
    result == (after is some(register) and is_own_change(member, was, register))
  }

  old_register = before else return after is some(made) and made.roster.is_administrator(member)
  if old_register.roster.is_administrator(member) { return true }

  new_register = after else return false
  Register { name, confirmation_days, inventory, roster } = new_register
  name == old_register.name
    and confirmation_days == old_register.confirmation_days
    and changes_only_own_confirmations(
      old_register.roster.seat_of(member)?.0,
      old_register.inventory,
      inventory,
    )
    and changes_only_own_seat(member, old_register.roster, roster)
}

fn changes_only_own_confirmations(person: Key?, before: Inventory, after: Inventory) -> Bool {
  // A new field won't compile until it's listed here.
  Inventory { entries, combinations, holdings, withdrawals, kept_in } = after
  entries == before.entries
    and combinations == before.combinations
    and withdrawals == before.withdrawals
    and kept_in == before.kept_in
    and holdings.keys() == before.holdings.keys()
    and holdings.all((id, holding) => id.1 == person or holding == before.holdings[id])
}

fn changes_only_own_seat(member: Str, before: Roster, after: Roster) -> Bool {
  claim result == is_own_seat_change(member, before, after)

  before.seats.all((person, seat) => seat.member == member or after.seats.get(person) == seat)
    and after.seats.all((person, seat) => {
      before.seats.get(person) == seat
        or (before.invitations.has(person) and seat.member == member and seat.role is :trustee)
    })
    and after.invitations == before.invitations.filter((person, _) => not after.seats.has(person))
}

// This holds for administrators too.
spec fn new_confirmations_are_own(
  member: Str,
  now: Moment,
  before: Register,
  after: Register,
) -> Bool {
  every id, holding in after.inventory.holdings {
    if holding.confirmed_until is some(until) and before.inventory.holdings.get(id) != holding {
      after.roster.seats.get(id.1)?.member == member
        and until <= now + 24h * after.confirmation_days
    }
  }
}

fn confirms_only_own(
  member: Str,
  now: Moment,
  before: read Register?,
  after: read Register?,
) -> Bool {
  claim if before is some(was) and after is some(changed) {
    result == new_confirmations_are_own(member, now, was, changed)
  }

  claim if before is some(was) and after is some(changed) {
    if identical(changed.inventory.holdings, was.inventory.holdings) { result }
  }

  register = after else return true
  register.inventory.holdings.all(((object, person), holding) => {
    until = holding.confirmed_until else return true
    if before?.inventory.holdings.get((object, person)) == holding { return true }
    register.roster.seats.get(person)?.member == member
      and until <= now + 24h * register.confirmation_days
  })
}

// If a seat is emptied or goes to another member, its person is left with no confirmation.
spec fn none_outlasts_its_seat(before: Register, after: Register) -> Bool {
  every (_, person), holding in after.inventory.holdings {
    if holding.confirmed_until is not none and before.roster.seats.get(person) is some(seat) {
      after.roster.seats.get(person)?.member == seat.member
    }
  }
}

fn confirmations_end_with_seats(before: Register, after: Register) -> Bool {
  claim result == none_outlasts_its_seat(before, after)

  after.inventory.holdings.all(((_, person), holding) => {
    seat = before.roster.seats.get(person) else return true
    holding.confirmed_until is none or after.roster.seats.get(person)?.member == seat.member
  })
}

// What the rules on access and on confirmations ask of an edit by this member.
pub spec fn may_change(member: Str, now: Moment, before: Register, after: Register) -> Bool {
  (before.roster.is_administrator(member) or is_own_change(member, before, after))
    and new_confirmations_are_own(member, now, before, after)
    and none_outlasts_its_seat(before, after)
}

// A member may change their own confirmations, and give up their seat once they have none.
pub proof fn own_part_may_change(
  member: Str,
  now: Moment,
  person: Key,
  before: Register,
  after: Register,
) {
  require before.roster.seats.get(person)?.member == member
  require after.name == before.name, after.confirmation_days == before.confirmation_days
  require after.inventory.differs_only_for(person, before.inventory)
  require identical(after.roster, before.roster) or after.roster.lacks_just(before.roster, person)
  require every id, holding in after.inventory.holdings {
    if id.1 == person and holding.confirmed_until is some(until) {
      identical(after.roster, before.roster)
        and (before.inventory.holdings.get(id) == holding
          or until <= now + 24h * after.confirmation_days)
    }
  }

  claim may_change(member, now, before, after)

  prove new_confirmations_are_own(member, now, before, after)
}

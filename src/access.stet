// Who may do what. Handlers reach a register only through these functions, and don't test the
// caller themselves.
import error
import json { Json }
import server/account
import server/http { Request, Response, SignedIn }
import server/members
import server/private_rows { Private }
import server/saved_state { Tx }
import ./holding_views { HoldingView }
import ./inventory { Holding }
import ./register { Register }
import ./roster { CodeHash, Role, Seat }
import ./state { State, database, may_change, own_part_may_change, write_in_turn }
import ./words { Key }

// A register, and the seat in it of the member who asked.
data Seated { register: Register, person: Key, role: Role }

pub spec fn saved(state: State, id: Str) -> Register? {
  state.registers.row(id)?.read(private_rows.read_as(id))
}

fn save(edit state: State, id: Str, take register: Register) {
  claim saved(state, id) is some(stored) and identical(stored, old register)
  claim state.registers.differs_only_at(old state.registers, id)

  state.registers.put(id, Private(id, register))
}

pub spec fn has_seat(state: State, member: Str, id: Str) -> Bool {
  saved(state, id) is some(register)
    and any _, seat in register.roster.seats { seat.member == member }
}

// Just this register has changed, in a way that the rules allow this member.
spec fn is_fair_edit(before: State, after: State, member: Str, now: Moment, id: Str) -> Bool {
  after.registers.differs_only_at(before.registers, id)
    and saved(before, id) is some(was)
    and saved(after, id) is some(register)
    and may_change(member, now, was, register)
}

// A register in which the member has no seat gets 404, as if it didn't exist.
fn seated(state: State, member: Str, id: Str) -> Seated {
  claim succeeds == has_seat(state, member, id)
  claim if succeeds { identical(saved(state, id), some(result.register)) }
  claim if succeeds {
    result.register.roster.seats.get(result.person) == Seat { member, role: result.role }
  }

  stored = error.found(state.registers.get(id))
  register = error.found(stored.read(private_rows.read_as(id)))
  (person, role) = error.found(register.roster.seat_of(member))
  Seated { register, person, role }
}

pub fn not_administrator() -> error.Error {
  error.forbidden("Only an administrator may do that.", code: "not_administrator")
}

fn administered(state: State, member: Str, id: Str) -> Register {
  claim if succeeds { result.roster.is_administrator(member) }
  claim succeeds
    == (saved(state, id) is some(register)
      and any _, seat in register.roster.seats { seat == Seat { member, role: :administrator } })

  Seated { register, role, .. } = seated(state, member, id)
  if role is not :administrator { fail not_administrator() }
  register
}

// The whole register, for one of its administrators.
pub fn read_register(state: State, caller: SignedIn<Text>, id: Str) -> Register {
  claim if succeeds { result.roster.is_administrator(caller.id) }

  administered(state, caller.id, id)
}

// Lets one of its administrators edit a register, in one change. If `change` fails, nothing is
// saved.
pub fn write(
  request: Request,
  caller: SignedIn<Text>,
  id: Str,
  change: saved_state.Edit<Register, Response>,
) -> Response {
  write_in_turn(request, caller, (state, tx) => {
    var register = administered(state, tx.user_id, id)
    seats_before = register.roster.seats
    response = change(edit register, edit tx)

    // Someone who loses a seat or a role can't get an old response by repeating its request.
    for person, seat in seats_before {
      if register.roster.seats.get(person) != seat { tx.withhold_stored_responses(seat.member) }
    }

    save(edit state, id, register)
    response
  })
}

// For what a token alone mustn't do. Runs `act` once an administrator of the register has sent
// their password. A guesser has to wait, so call this before taking a turn.
pub fn with_password(
  request: Request,
  caller: SignedIn<Text>,
  id: Str,
  act: fn() -> Response fails error.Error,
) -> Response {
  _ = database.read(request, state => administered(state, caller.id, id)) catch refusal {
    // Only a write can tell that this repeats a request which has already been done.
    return write_in_turn(request, caller, (_, _) => fail refusal)
  }

  members.confirm_caller(request, caller, account.password_if_sent(request), database)
  act()
}

pub fn delete_register(edit state: State, edit tx: Tx, id: Str) {
  register = administered(state, tx.user_id, id)
  for _, seat in register.roster.seats { tx.withhold_stored_responses(seat.member) }
  state.registers.remove(id)
}

// What anyone who has a seat may know about a register.
pub data Membership { id: Text, name: Text, person: Key, role: Role }
pub Membership is Json

pub fn membership(state: State, member: Str, id: Str) -> Membership {
  claim if succeeds { result.id == id }

  Seated { register, person, role } = seated(state, member, id)
  Membership { id, name: register.name, person, role }
}

pub fn memberships(state: State, member: Str) -> List<Membership> {
  state.registers
    .all_with_key(it => it.member, member)
    .keys()
    .map(id => membership(state, member, id))
}

// A code that's wrong, used, withdrawn or expired gets 404.
pub fn accept_invitation(edit state: State, tx: Tx, code_hash: CodeHash) -> Membership {
  claim if succeeds {
    is_fair_edit(old state, state, tx.user_id, tx.now, result.id)
  }

  claim if succeeds {
    saved(old state, result.id) is some(before) and any _, invitation in before.roster.invitations {
      invitation.code_hash == code_hash and tx.now < invitation.expires
    }
  }

  (id, stored) = error.found(state.registers.find(it => it.invitation, code_hash))
  var register: Register = error.found(stored.read(private_rows.read_as(id)))
  register.roster.accept(code_hash, tx.user_id, tx.now)
  save(edit state, id, register)
  membership(state, tx.user_id, id)
}

// All that a trustee may see of the inventory.
pub fn own_holdings(
  state: State,
  caller: SignedIn<Text>,
  id: Str,
  now: Moment,
) -> List<HoldingView> {
  Seated { register, person, .. } = seated(state, caller.id, id)
  holding_views.list_for(register.inventory, person, now)
}

// Returns when the confirmation expires.
pub fn confirm_holding(edit state: State, tx: Tx, id: Str, object: Key) -> Moment {
  claim if succeeds { is_fair_edit(old state, state, tx.user_id, tx.now, id) }

  // Its holder can always confirm it, and that's saved, to last for the register's number of days.
  claim if saved(old state, id) is some(before) {
    every person, seat in before.roster.seats {
      if seat.member == tx.user_id and before.inventory.holdings.has((object, person)) {
        succeeds
          and result == tx.now + 24h * before.confirmation_days
          and saved(state, id)?.inventory.holdings.get((object, person))?.confirmed_until == result
      }
    }
  }

  var seat = seated(state, tx.user_id, id)
  until = seat.register.confirmation_expiry(tx.now)
  seat.register.inventory.set_confirmation(object, seat.person, until)
  prove if saved(old state, id) is some(before) {
    every person, each in before.roster.seats { each.member != tx.user_id or person == seat.person }
  }

  spec confirmed = seat.register
  prove confirmed.inventory.holdings.get((object, seat.person))?.confirmed_until == until
  save(edit state, id, seat.register)
  prove saved(state, id) is some(after) and identical(after, confirmed)
  until
}

pub fn retract_confirmation(edit state: State, tx: Tx, id: Str, object: Key) {
  claim if succeeds { is_fair_edit(old state, state, tx.user_id, tx.now, id) }
  claim if succeeds and saved(state, id) is some(after) {
    every person, seat in after.roster.seats {
      if seat.member == tx.user_id { after.inventory.holdings.get((object, person)) == Holding {} }
    }
  }

  var seat = seated(state, tx.user_id, id)
  spec was = seat.register
  seat.register.inventory.set_confirmation(object, seat.person, none)
  proof own_part_may_change(tx.user_id, tx.now, seat.person, was, seat.register)
  save(edit state, id, seat.register)
}

pub fn give_up_seat(edit state: State, edit tx: Tx, id: Str) {
  claim if (old state).is_valid() { state.is_valid() }
  claim if succeeds { is_fair_edit(old state, state, tx.user_id, tx.now, id) }
  claim if succeeds {
    has_seat(old state, tx.user_id, id) and not has_seat(state, tx.user_id, id)
  }

  var seat = seated(state, tx.user_id, id)
  spec was = seat.register
  seat.register.unseat(seat.person)
  prove every _, other in seat.register.roster.seats { other.member != tx.user_id }
  proof own_part_may_change(tx.user_id, tx.now, seat.person, was, seat.register)
  save(edit state, id, seat.register)
  tx.withhold_stored_responses(tx.user_id)
}

pub fn give_up_every_seat(edit state: State, edit tx: Tx) {
  for each in memberships(state, tx.user_id) {
    invariant if (old state).is_valid() { state.is_valid() }

    // A register changes at most once, since the member then has no seat in it.
    invariant every id: Text {
      identical(state.registers.row(id), (old state).registers.row(id))
        or (saved(old state, id) is some(was)
          and saved(state, id) is some(register)
          and may_change(tx.user_id, tx.now, was, register)
          and not has_seat(state, tx.user_id, id))
    }

    give_up_seat(edit state, edit tx, each.id)
  }
}

// The register has lost the invitations that this member sent, and all else in it is as it was.
spec fn lacks_just_invitations_from(member: Str, before: Register?, after: Register?) -> Bool {
  was = before else return after is none
  after is some(register)
    and identical(register, Register { ..was, roster: register.roster })
    and identical(register.roster.seats, was.roster.seats)
    and every person: Key {
      invitation = was.roster.invitations.get(person)
      is_ended =
        invitation is some(sent) and was.roster.seats.get(sent.invited_by)?.member == member
      register.roster.invitations.get(person) == if is_ended { none } else { invitation }
    }
}

// The register is saved only if it has one to end.
fn end_invitations_in(edit state: State, member: Str, id: Str) {
  claim succeeds == has_seat(old state, member, id)
  claim if fails { identical(state, old state) }
  claim state.registers.differs_only_at(old state.registers, id)
  claim lacks_just_invitations_from(member, saved(old state, id), saved(state, id))

  var seat = seated(state, member, id)
  if not seat.register.roster.has_invitation_from(seat.person) { return }
  seat.register.roster.end_invitations_from(seat.person)
  save(edit state, id, seat.register)
}

pub fn end_own_invitations(edit state: State, tx: Tx) {
  claim if succeeds {
    every id: Text {
      lacks_just_invitations_from(tx.user_id, saved(old state, id), saved(state, id))
    }
  }

  claim every id: Text {
    has_seat(old state, tx.user_id, id)
      or identical(state.registers.row(id), (old state).registers.row(id))
  }

  ids = state.registers.all_with_key(it => it.member, tx.user_id).keys()
  for at, id in ids {
    invariant every other: Text {
      if ids[..at].has(other) {
        lacks_just_invitations_from(tx.user_id, saved(old state, other), saved(state, other))
      } else {
        identical(state.registers.row(other), (old state).registers.row(other))
      }
    }

    end_invitations_in(edit state, tx.user_id, id)
  }
}

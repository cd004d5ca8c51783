// Proves that what a trustee or an outsider gets from a register doesn't depend on anything that's
// hidden from them. Nothing calls this code.
import error
import server/http { SignedIn }
import server/saved_state { Tx }
import ./access { Membership, has_seat, saved }
import ./holding_views { HoldingView, are_views_of, held_by }
import ./inventory { Inventory }
import ./register { Register }
import ./roster { Seat }
import ./state { State }
import ./words { Key }

// What a member may ask of one register. Add a case for each new function in access.stet that a
// trustee can call. Each administrator's route begins as `whole_register` does.
pub type Ask =
  | whole_register
  | membership
  | own_holdings
  | confirm(object: Key)
  | retract(object: Key)
  | give_up_seat

type Outcome =
  | register(Register)
  | membership(Membership)
  | holdings(List<HoldingView>)
  | confirmed(until: Moment)
  | done
  | refused(error.Error)

spec fn is_trustees_answer(
  outcome: Outcome,
  ask: Ask,
  register: Register,
  id: Str,
  person: Key,
  now: Moment,
) -> Bool {
  inventory = register.inventory
  is_not_found = outcome is :refused(refusal) and identical(refusal, error.not_found())
  match ask {
    :whole_register =>
      outcome is :refused(forbidden) and identical(forbidden, access.not_administrator())
    :membership => outcome is :membership(found)
      and found == Membership { id, name: register.name, person, role: :trustee }
    :own_holdings => outcome is :holdings(views) and are_views_of(inventory, person, views, now)
    :confirm(object) | :retract(object) if not inventory.holdings.has((object, person)) =>
      is_not_found
    :confirm(_) => outcome is :confirmed(until) and until == now + 24h * register.confirmation_days
    :retract(_) => outcome is :done
    :give_up_seat => outcome is :done or inventory.entries.get(person)?.kind != :person
  }
}

fn outcome_of(
  edit state: State,
  edit tx: Tx,
  caller: SignedIn<Text>,
  id: Str,
  ask: Ask,
) -> Outcome {
  claim tx.user_id == old tx.user_id and tx.now == old tx.now
  claim if caller.id == tx.user_id and saved(old state, id) is some(register) {
    every person, seat in register.roster.seats {
      if seat == Seat { member: caller.id, role: :trustee } {
        is_trustees_answer(result, ask, register, id, person, tx.now)
      }
    }
  }

  answer(edit state, edit tx, caller, id, ask) catch refusal { :refused(refusal) }
}

fn answer(edit state: State, edit tx: Tx, caller: SignedIn<Text>, id: Str, ask: Ask) -> Outcome {
  match ask {
    :whole_register => return :register(access.read_register(state, caller, id))
    :membership => return :membership(access.membership(state, caller.id, id))
    :own_holdings => return :holdings(access.own_holdings(state, caller, id, tx.now))
    :confirm(object) => return :confirmed(access.confirm_holding(edit state, tx, id, object))
    :retract(object) => access.retract_confirmation(edit state, tx, id, object)
    :give_up_seat => access.give_up_seat(edit state, edit tx, id)
  }

  :done
}

// The person holds the same objects in both, with the same names, and confirmed them alike.
spec fn holds_the_same(person: Key, a: Inventory, b: Inventory) -> Bool {
  held_by(a, person) == held_by(b, person) and every (object, holder), _ in a.holdings {
    if holder == person { a.entries.get(object)?.name == b.entries.get(object)?.name }
  }
}

// The member is a trustee of both, and they agree in all that a trustee may know.
spec fn look_alike(member: Str, person: Key, a: Register, b: Register) -> Bool {
  a.roster.seats.get(person) == Seat { member, role: :trustee }
    and b.roster.seats.get(person) == Seat { member, role: :trustee }
    and a.inventory.entries.get(person)?.kind == :person
    and b.inventory.entries.get(person)?.kind == :person
    and a.name == b.name
    and a.confirmation_days == b.confirmation_days
    and holds_the_same(person, a.inventory, b.inventory)
}

// A trustee gets the same answer or refusal from any two registers that look alike to them.
pub fn a_trustee_learns_nothing_more(
  edit a: State,
  edit b: State,
  edit tx: Tx,
  caller: SignedIn<Text>,
  id: Str,
  person: Key,
  ask: Ask,
) -> ProofOnly<Bool> fails nothing {
  claim result

  spec applies = caller.id == tx.user_id
    and saved(a, id) is some(first)
    and saved(b, id) is some(second)
    and look_alike(caller.id, person, first, second)
  proof same_objects(person, saved(a, id)?.inventory, saved(b, id)?.inventory)
  from_a = outcome_of(edit a, edit tx, caller, id, ask)
  from_b = outcome_of(edit b, edit tx, caller, id, ask)
  prove if applies and ask is :whole_register { identical(from_a, from_b) }
  prove if applies and ask is :own_holdings { identical(from_a, from_b) }
  proof_only(not applies or identical(from_a, from_b))
}

// Someone with no seat gets the same refusal whatever the register has, and if there's none.
pub fn an_outsider_learns_nothing(
  edit a: State,
  edit b: State,
  edit tx: Tx,
  caller: SignedIn<Text>,
  id: Str,
  ask: Ask,
) -> ProofOnly<Bool> fails nothing {
  claim result

  spec applies =
    caller.id == tx.user_id and not has_seat(a, caller.id, id) and not has_seat(b, caller.id, id)
  from_a = outcome_of(edit a, edit tx, caller, id, ask)
  from_b = outcome_of(edit b, edit tx, caller, id, ask)
  proof_only(not applies or (from_a is :refused(_) and identical(from_a, from_b)))
}

proof fn same_objects(person: Key, first: Inventory?, second: Inventory?) {
  claim if first is some(a) and second is some(b) and holds_the_same(person, a, b) {
    every object: Key {
      a.holdings.has((object, person)) == b.holdings.has((object, person))
    }
  }
}

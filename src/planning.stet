// How an inventory records a planned withdrawal, and what it's left with afterward. Whether that
// strands an account is checked in withdrawals.stet.
part of inventory

pub fn Inventory.plan_withdrawal(edit self, key: Key, withdrawal: Withdrawal) {
  claim succeeds
    == old (@entries.has(withdrawal.entry)
      and (if withdrawal.holder is some(holder) { @holdings.has((withdrawal.entry, holder)) })
      and (@withdrawals.has(key) or @withdrawals.size < 100)
      and if withdrawal.successor is some(successor) {
        @entries.get(successor)?.kind == :person
          and (withdrawal.holder is not none or @entries.get(withdrawal.entry)?.kind == :person)
          and withdrawal.holder != successor
          and withdrawal.entry != successor
      })

  claim every id: Key {
    @withdrawals.get(id)
      == if succeeds and id == key { some(withdrawal) } else { (old @withdrawals).get(id) }
  }

  // Planning takes nothing out.
  claim identical(@entries, old @entries) and identical(@combinations, old @combinations)
  claim identical(@holdings, old @holdings) and identical(@kept_in, old @kept_in)

  @check_can_plan(key, withdrawal.entry, withdrawal.holder)
  if withdrawal.successor is some(successor) and not @can_hand_over(withdrawal.giver(), successor) {
    fail bad_successor()
  }

  @withdrawals[key] = withdrawal
}

// Makes each of a plan's refusals but `bad_successor`, which comes after all of these.
pub fn Inventory.check_can_plan(self, key: Key, entry: Key, holder: Key?) {
  if not @entries.has(entry) {
    fail error.bad_request("There's no such entry to withdraw.", code: "unknown_entry")
  }

  if holder is some(person) and not @holdings.has((entry, person)) {
    fail error.bad_request("They aren't recorded as holding that.", code: "unknown_holding")
  }

  if not @withdrawals.has(key) { check_room(@withdrawals.size, max_withdrawals) }
}

fn Inventory.can_hand_over(self, giver: Key, successor: Key) -> Bool {
  @kind_of(giver) == :person and @kind_of(successor) == :person and successor != giver
}

pub fn bad_successor() -> error.Error {
  error.bad_request(
    "A successor is another recorded person, who takes over from a person or a holder.",
    code: "bad_successor",
  )
}

pub fn Inventory.cancel_withdrawal(edit self, key: Key) {
  claim succeeds == (old @withdrawals).has(key)
  claim every id: Key {
    @withdrawals.get(id) == if id == key { none } else { (old @withdrawals).get(id) }
  }

  _ = error.found(@withdrawals.get(key))
  @withdrawals.retain((other, _) => other != key)
}

// The giver's holding of this object is among those that they're giving up.
fn Withdrawal.gives_up(self, object: Key) -> Bool { @holder is none or object == @entry }

// The successor has gained, unconfirmed, each object that's being given up and that they didn't
// hold. Everything else is as it was.
spec fn Inventory.gains_just_holdings(
  self,
  before: Inventory,
  successor: Key,
  withdrawal: Withdrawal,
) -> Bool {
  identical(@entries, before.entries)
    and identical(@combinations, before.combinations)
    and identical(@withdrawals, before.withdrawals)
    and identical(@kept_in, before.kept_in)
    and every id: (Key, Key) {
      was = before.holdings.get(id)
      is_given = withdrawal.gives_up(id.0) and before.holdings.has((id.0, withdrawal.giver()))
      @holdings.get(id)
        == if is_given and id.1 == successor and was is none { some(Holding {}) } else { was }
    }
}

// What the withdrawal is for has gone, just as if it had been deleted.
spec fn Inventory.lacks_just_withdrawn(self, before: Inventory, withdrawal: Withdrawal) -> Bool {
  match withdrawal.holder {
    some(person) => @lacks_just_holding(before, withdrawal.entry, person)
    none => @lacks_just_entry(before, withdrawal.entry)
  }
}

// A withdrawal is a handover, if it has a successor, and then a deletion.
pub spec fn Inventory.is_left_by(self, withdrawal: Withdrawal, before: Inventory) -> Bool {
  match withdrawal.successor {
    some(successor) => any between: Inventory {
      between.gains_just_holdings(before, successor, withdrawal)
        and @lacks_just_withdrawn(between, withdrawal)
    }
    none => @lacks_just_withdrawn(before, withdrawal)
  }
}

// Takes out what the withdrawal is for, if that's still here, without checking what it strands.
// Any successor gets the holdings that are given up.
pub fn Inventory.withdraw(edit self, withdrawal: Withdrawal) {
  claim @is_left_by(withdrawal, old self)
  claim if has_no_loop(old @kept_in) { has_no_loop(@kept_in) }

  if withdrawal.successor is some(successor) { @add_holdings_for(successor, withdrawal) }
  match withdrawal.holder {
    some(person) => @remove_holding(withdrawal.entry, person)
    none => @remove_entry(withdrawal.entry)
  }
}

// The new holdings are unconfirmed, since only the successor can say that they have an object. They
// need no room, since each replaces one that's about to go.
fn Inventory.add_holdings_for(edit self, successor: Key, withdrawal: Withdrawal) {
  require @can_hand_over(withdrawal.giver(), successor)
  claim @gains_just_holdings(old self, successor, withdrawal)

  ids = @holdings.keys()
  for at, (object, person) in ids {
    invariant every id: (Key, Key) {
      was = (old @holdings).get(id)
      is_done = withdrawal.gives_up(id.0) and ids[..at].has((id.0, withdrawal.giver()))
      @holdings.get(id)
        == if is_done and id.1 == successor and was is none { some(Holding {}) } else { was }
    }

    if person != withdrawal.giver() or not withdrawal.gives_up(object) { continue }
    if not @holdings.has((object, successor)) { @holdings[(object, successor)] = Holding {} }
  }
}

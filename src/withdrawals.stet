// Checks a planned withdrawal for the accounts that it would leave stranded.
import error
import time { Date }
import ./inventory { Holding, Inventory, Withdrawal }
import ./places { is_inside }
import ./reach { Way, is_reachable }
import ./register { Register }
import ./ways { has_every_way, is_way, ways_at }
import ./words { Key }

// The first of these that's enough to strand an account. Each is on top of the ones before it.
pub type Cause =
  | already_stranded
  | this_withdrawal
  | other_withdrawals       // those planned for the same day or earlier
  | expiring_confirmations  // unless they're renewed before that day ends

pub data Risk { account: Key, cause: Cause }

spec fn is_stranded(key: Key, inventory: Inventory, now: Moment) -> Bool {
  inventory.entries.get(key)?.kind == :account
    and not is_reachable(key, ways_at(inventory, now), [])
}

// This includes what's stranded already. Otherwise it would look safe to lose an account's last
// holder, just because their confirmation had lapsed.
pub fn risks(inventory: Inventory, withdrawal: Withdrawal, now: Moment) -> List<Risk> {
  spec due = max(withdrawal.on, time.date(now))
  spec after_this = without(inventory, withdrawal)
  spec after_all = without_those_due(after_this, inventory.withdrawals.values(), due)
  spec end_of_day = due.start_of_day() + 24h
  claim every account: Key, cause: Cause {
    is_first_cause = if is_stranded(account, inventory, now) {
      cause is :already_stranded
    } else if is_stranded(account, after_this, now) {
      cause is :this_withdrawal
    } else if is_stranded(account, after_all, now) {
      cause is :other_withdrawals
    } else {
      is_stranded(account, after_all, end_of_day) and cause is :expiring_confirmations
    }

    result.has(Risk { account, cause }) == (after_this.entries.has(account) and is_first_cause)
  }

  day = max(withdrawal.on, time.date(now))  // An overdue one can't happen before today.
  alone = without(inventory, withdrawal)
  together = without_those_due(alone, inventory.withdrawals.values(), day)
  stages: List<(Cause, Set<Key>)> = [
    (:already_stranded, Set.of(stranded(inventory, now))),
    (:this_withdrawal, Set.of(stranded(alone, now))),
    (:other_withdrawals, Set.of(stranded(together, now))),
    (:expiring_confirmations, Set.of(stranded(together, day.start_of_day() + 24h))),
  ]
  alone.accounts().filter_map(account => {
    (cause, _) = try stages.first_where(((_, accounts)) => accounts.has(account))
    Risk { account, cause }
  })
}

// What would be left after this withdrawal alone.
fn without(inventory: Inventory, withdrawal: Withdrawal) -> Inventory {
  claim result.is_left_by(withdrawal, inventory)

  var left = copy inventory
  left.withdraw(withdrawal)
  left
}

spec fn is_due(planned: [Withdrawal], day: Date, entry: Key, holder: Key?) -> Bool {
  any each in planned {
    each.entry == entry and each.holder == holder and each.on <= day
  }
}

spec fn due_entries(planned: [Withdrawal], day: Date) -> [Key] {
  claim every key: Key { result.has(key) == is_due(planned, day, key, none) }

  planned.filter(each => each.holder is none and each.on <= day).map(each => each.entry)
}

// The thing is inside a place that's due to go, however far out.
spec fn is_displaced(thing: Key, kept_in: Map<Key, Key>, planned: [Withdrawal], day: Date) -> Bool {
  any each in planned {
    each.holder is none and each.on <= day and is_inside(kept_in, thing, each.entry)
  }
}

// All that's due by this day has gone, with the confirmations of what was inside it. The other
// entries, combinations, holdings and places are left.
spec fn lacks_just_due(
  left: Inventory,
  before: Inventory,
  planned: [Withdrawal],
  day: Date,
) -> Bool {
  (every key: Key {
    left.entries.get(key)
      == if is_due(planned, day, key, none) { none } else { before.entries.get(key) }
  })
    and (every opens: Key, key: Key {
      was = before.combinations.get((opens, key))
      is_gone = is_due(planned, day, opens, none)
        or (was is some(combination)
          and any need in combination.needs { is_due(planned, day, need, none) })
      left.combinations.get((opens, key)) == if is_gone { none } else { was }
    })
    and (every object: Key, person: Key {
      is_gone = is_due(planned, day, object, none)
        or is_due(planned, day, person, none)
        or is_due(planned, day, object, person)
      was = before.holdings.get((object, person))
      left.holdings.get((object, person))
        == if is_gone or was is none {
          none
        } else if is_displaced(object, before.kept_in, planned, day) {
          some(Holding {})
        } else {
          was
        }
    })
    and places.lacks_just(left.kept_in, before.kept_in, due_entries(planned, day))
}

// What would be left after all that's planned for this day or earlier. It leaves out their
// handovers, which depend on their order, and only add unconfirmed holdings that open nothing.
fn without_those_due(inventory: Inventory, planned: [Withdrawal], day: Date) -> Inventory {
  claim lacks_just_due(result, inventory, planned, day)

  var left = copy inventory
  for at, withdrawal in planned {
    invariant lacks_just_due(left, inventory, planned[..at], day)

    // What no earlier withdrawal has touched is still inside the same places.
    prove every thing: Key {
      if not is_due(planned[..at], day, thing, none)
          and not is_displaced(thing, inventory.kept_in, planned[..at], day) {
        is_inside(left.kept_in, thing, withdrawal.entry)
          == is_inside(inventory.kept_in, thing, withdrawal.entry)
      }
    } by {
      places.the_rest_stay_put(
        inventory.kept_in,
        left.kept_in,
        due_entries(planned[..at], day),
        thing,
      )
    }

    if withdrawal.on <= day { left.withdraw(Withdrawal { ..withdrawal, successor: none }) }
  }

  left
}

// The accounts that a withdrawal would leave stranded, and that weren't accepted as such.
pub data WouldStrand { accounts: List<Key> }

// This goes by the register as it is now, whatever the check said when the withdrawal was planned.
pub fn carry_out(edit register: Register, key: Key, accepted: [Key], now: Moment) {
  claim if succeeds {
    every account, entry in register.inventory.entries {
      if entry.kind is :account and not accepted.has(account) {
        is_reachable(account, ways_at(register.inventory, now), [])
      }
    }
  }

  // A refusal changes nothing, and a success takes out just what the withdrawal is for.
  spec before = old register
  claim if fails { identical(register, before) }
  claim register.has_only_old_confirmations(before)
  claim if before.is_valid() { register.is_valid() }
  claim register.name == before.name and register.confirmation_days == before.confirmation_days
  claim if succeeds {
    before.inventory.withdrawals.get(key) is some(planned)
      and register.inventory.is_left_by(planned, before.inventory)
      and if planned.holder is none {
        register.roster.lacks_just(before.roster, planned.entry)
      } else {
        identical(register.roster, before.roster)
      }
  }

  // It can't be carried out twice.
  claim if succeeds { not register.inventory.withdrawals.has(key) }

  // It's refused only if it takes the last administrator, or strands an account that wasn't named.
  // Then the refusal lists just those accounts.
  claim if before.inventory.withdrawals.get(key) is some(planned)
      and (planned.holder is not none or before.roster.has_other_administrator(planned.entry)) {
    left = without(before.inventory, planned)
    if fails WouldStrand(refusal) {
      not refusal.accounts.is_empty() and every account: Key {
        refusal.accounts.has(account)
          == (is_stranded(account, left, now) and not accepted.has(account))
      }
    } else {
      succeeds
    }
  }

  withdrawal = error.found(register.inventory.withdrawals.get(key))
  var after = copy register
  after.withdraw(withdrawal)
  accounts = stranded(after.inventory, now).filter(account => not accepted.has(account))
  if not accounts.is_empty() { fail WouldStrand { accounts } }
  register = after
}

fn stranded(inventory: Inventory, now: Moment) -> List<Key> {
  claim every key: Key { result.has(key) == is_stranded(key, inventory, now) }

  reached = reach.explore(ways_at(inventory, now), []).reached
  inventory.accounts().filter(account => not reached.has(account))
}

// `carry_out` claims that it leaves `after` like this.
pub proof fn a_handover_loses_nothing(
  before: Inventory,
  after: Inventory,
  key: Key,
  planned: Withdrawal,
  successor: Key,
) {
  require before.withdrawals.get(key) == planned, planned.successor == successor
  require after.is_left_by(planned, before)

  // The successor holds every object that was given up.
  claim every (object, person), _ in before.holdings {
    after.holdings.has((object, person)) or after.holdings.has((object, successor))
  }

  // Nobody else's holdings have changed.
  claim every object: Key, person: Key {
    if person != successor and person != planned.entry and person != planned.holder {
      after.holdings.get((object, person)) == before.holdings.get((object, person))
    }
  }
}

// Naming a successor neither strands an account nor saves one.
pub proof fn a_handover_opens_nothing(
  before: Inventory,
  withdrawal: Withdrawal,
  handed_over: Inventory,
  dropped: Inventory,
  now: Moment,
  account: Key,
) {
  require handed_over.is_left_by(withdrawal, before)
  require dropped.is_left_by(Withdrawal { ..withdrawal, successor: none }, before)
  claim if stranded(handed_over, now) returns with_one
      and stranded(dropped, now) returns with_none {
    with_one.has(account) == with_none.has(account)
  }

  (first, second) = (ways_at(handed_over, now), ways_at(dropped, now))
  only_confirmed_holdings_count(handed_over, dropped, first, second, now)
  only_confirmed_holdings_count(dropped, handed_over, second, first, now)
  reach.more_needs_reach_no_further(first, second, reach.explore(first, []).reached, [], account)
  reach.more_needs_reach_no_further(second, first, reach.explore(second, []).reached, [], account)
}

proof fn only_confirmed_holdings_count(
  one: Inventory,
  other: Inventory,
  ways: [Way],
  other_ways: [Way],
  now: Moment,
) {
  require every key: Key { one.entries.get(key) == other.entries.get(key) }
  require every key: Key { one.kept_in.get(key) == other.kept_in.get(key) }
  require every id, combination in other.combinations { one.combinations.get(id) == combination }
  require every id, holding in other.holdings {
    holding.confirmed_until is none or one.holdings.get(id) == holding
  }

  require has_every_way(ways, one, now), every way in other_ways { is_way(way, other, now) }
  claim every way in other_ways {
    any each in ways { reach.needs_no_more(each, way) }
  }
}

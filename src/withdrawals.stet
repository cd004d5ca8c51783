// Checks a planned withdrawal for the accounts that it would leave stranded.
import error
import time
import ./inventory { Inventory, Withdrawal }
import ./reach { is_reachable }
import ./recovery { ways_at }
import ./register { Register }
import ./words { Key }

// The first of these that's enough to strand an account. Each is on top of the ones before it.
pub type Cause =
  | already_stranded
  | this_withdrawal
  | other_withdrawals       // those planned for the same day or earlier
  | expiring_confirmations  // unless they're renewed before that day ends

pub data Risk { account: Key, cause: Cause }

// This includes what's stranded already. Otherwise it would look safe to lose an account's last
// holder, just because their confirmation had lapsed.
pub fn risks(inventory: Inventory, withdrawal: Withdrawal, now: Moment) -> List<Risk> {
  day = max(withdrawal.on, time.date(now))  // An overdue one can't happen before today.
  alone = without(inventory, withdrawal)
  var together = copy alone
  for _, other in inventory.withdrawals {
    if other.on <= day { together.withdraw(other) }
  }

  stages: List<(Cause, Set<Key>)> = [
    (:already_stranded, Set.of(stranded(inventory, now))),
    (:this_withdrawal, Set.of(stranded(alone, now))),
    (:other_withdrawals, Set.of(stranded(together, now))),
    (:expiring_confirmations, Set.of(stranded(together, day.start_of_day() + 24h))),
  ]
  alone.accounts().filter_map(account => {
    (cause, _) = try stages.first_where(((_, accounts)) => accounts.has(account))
    Risk { account, cause }
  })
}

// The accounts that a withdrawal would leave stranded, and that weren't accepted as such.
pub data WouldStrand { accounts: List<Key> }

// What would be left after this withdrawal alone.
fn without(inventory: Inventory, withdrawal: Withdrawal) -> Inventory {
  claim result.is_left_by(withdrawal, inventory)

  var left = copy inventory
  left.withdraw(withdrawal)
  left
}

spec fn is_stranded(key: Key, inventory: Inventory, now: Moment) -> Bool {
  inventory.entries.get(key)?.kind == :account
    and not is_reachable(key, ways_at(inventory, now), [])
}

// This goes by the register as it is now, whatever the check said when the withdrawal was planned.
pub fn carry_out(edit register: Register, key: Key, accepted: [Key], now: Moment) {
  claim if succeeds {
    every account, entry in register.inventory.entries {
      if entry.kind is :account and not accepted.has(account) {
        is_reachable(account, ways_at(register.inventory, now), [])
      }
    }
  }

  // A refusal changes nothing, and a success takes out just what the withdrawal is for.
  spec before = old register
  claim if fails { identical(register, before) }
  claim register.name == before.name and register.confirmation_days == before.confirmation_days
  claim if succeeds {
    before.inventory.withdrawals.get(key) is some(planned)
      and register.inventory.is_left_by(planned, before.inventory)
      and if planned.holder is none {
        register.roster.lacks_just(before.roster, planned.entry)
      } else {
        identical(register.roster, before.roster)
      }
  }

  // It can't be carried out twice.
  claim if succeeds { not register.inventory.withdrawals.has(key) }

  // It's refused only if it takes the last administrator, or strands an account that wasn't named.
  // Then the refusal lists just those accounts.
  claim if before.inventory.withdrawals.get(key) is some(planned)
      and (planned.holder is not none or before.roster.has_other_administrator(planned.entry)) {
    left = without(before.inventory, planned)
    if fails WouldStrand(refusal) {
      not refusal.accounts.is_empty() and every account: Key {
        refusal.accounts.has(account)
          == (is_stranded(account, left, now) and not accepted.has(account))
      }
    } else {
      succeeds
    }
  }

  withdrawal = error.found(register.inventory.withdrawals.get(key))
  var after = copy register
  after.withdraw(withdrawal)
  accounts = stranded(after.inventory, now).filter(account => not accepted.has(account))
  if not accounts.is_empty() { fail WouldStrand { accounts } }
  register = after
}

fn stranded(inventory: Inventory, now: Moment) -> List<Key> {
  claim every key: Key { result.has(key) == is_stranded(key, inventory, now) }

  reached = reach.explore(ways_at(inventory, now), []).reached
  inventory.accounts().filter(account => not reached.has(account))
}

// Checks a planned withdrawal for the accounts that it would leave stranded.
import error
import time
import ./inventory { Inventory, Withdrawal }
import ./reach { is_reachable }
import ./recovery { ways_at }
import ./register { Register }
import ./words { Key }

// The first of these that's enough to strand an account. Each is on top of the ones before it.
pub type Cause =
  | already_stranded
  | this_withdrawal
  | other_withdrawals       // those planned for the same day or earlier
  | expiring_confirmations  // unless they're renewed before that day ends

pub data Risk { account: Key, cause: Cause }

// This includes what's stranded already. Otherwise it would look safe to lose an account's last
// holder, just because their confirmation had lapsed.
pub fn risks(inventory: Inventory, withdrawal: Withdrawal, now: Moment) -> List<Risk> {
  day = max(withdrawal.on, time.date(now))  // An overdue one can't happen before today.
  var alone = copy inventory
  alone.withdraw(withdrawal)
  var together = copy alone
  for _, other in inventory.withdrawals {
    if other.on <= day { together.withdraw(other) }
  }

  stages: List<(Cause, Set<Key>)> = [
    (:already_stranded, Set.of(stranded(inventory, now))),
    (:this_withdrawal, Set.of(stranded(alone, now))),
    (:other_withdrawals, Set.of(stranded(together, now))),
    (:expiring_confirmations, Set.of(stranded(together, day.start_of_day() + 24h))),
  ]
  alone.accounts().filter_map(account => {
    (cause, _) = try stages.first_where(((_, accounts)) => accounts.has(account))
    Risk { account, cause }
  })
}

// The accounts that a withdrawal would leave stranded, and that weren't accepted as such.
pub data WouldStrand { accounts: List<Key> }

// This goes by the register as it is now, whatever the check said when the withdrawal was planned.
pub fn carry_out(edit register: Register, key: Key, accepted: [Key], now: Moment) {
  claim if succeeds {
    every account, entry in register.inventory.entries {
      if entry.kind is :account and not accepted.has(account) {
        is_reachable(account, ways_at(register.inventory, now), [])
      }
    }
  }

  withdrawal = error.found(register.inventory.withdrawals.get(key))
  var after = copy register
  after.withdraw(withdrawal)
  accounts = stranded(after.inventory, now).filter(account => not accepted.has(account))
  if not accounts.is_empty() { fail WouldStrand { accounts } }
  register = after
}

fn stranded(inventory: Inventory, now: Moment) -> List<Key> {
  claim every key: Key {
    result.has(key)
      == (inventory.entries.get(key)?.kind == :account
        and not is_reachable(key, ways_at(inventory, now), []))
  }

  reached = reach.explore(ways_at(inventory, now), []).reached
  inventory.accounts().filter(account => not reached.has(account))
}

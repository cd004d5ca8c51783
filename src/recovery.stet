// What stays reachable after a loss, and the steps that get back in.
import ./inventory { Inventory }
import ./reach { Way, gets, is_plan, is_reachable }
import ./reasons { Blocked, explain, find_missing, find_shut, is_shut }
import ./ways { ways_at }
import ./words { Key }

// An account that can't be opened, and what each of its combinations lacks.
pub data Stranded { account: Key, is_lost: Bool, combinations: List<Blocked> }

// A place none of whose combinations can be met, and what each of them lacks.
pub data Shut { place: Key, combinations: List<Blocked> }

pub data Recovery {
  recoverable: List<Key>,
  stranded: List<Stranded>,
  steps: List<Way>,
  shut_places: List<Shut>,
}

// Works out which of these accounts can be opened without what's lost, and how.
pub fn recover(inventory: Inventory, now: Moment, lost: [Key], accounts: [Key]) -> Recovery {
  spec ways = ways_at(inventory, now)
  claim is_plan(result.steps, ways, lost)
  claim every account in result.recoverable { gets(result.steps, account) }
  claim every account in accounts {
    result.recoverable.has(account) == is_reachable(account, ways, lost)
      and result.stranded.any(each => each.account == account)
        == not is_reachable(account, ways, lost)
  }

  // Whatever a stranded account is said to lack is out of reach, for the reason that's given.
  claim every account in result.stranded {
    every blocked in account.combinations {
      every missing in blocked.missing {
        not is_reachable(missing.key, ways, lost) and missing.is_true(inventory, now, ways, lost)
      }
    }
  }

  // It lists just the shut places, and what they're said to lack is true in the same way.
  claim every key: Key {
    result.shut_places.any(each => each.place == key) == is_shut(key, inventory, ways, lost)
  }

  claim every place in result.shut_places {
    every blocked in place.combinations {
      every missing in blocked.missing {
        not is_reachable(missing.key, ways, lost) and missing.is_true(inventory, now, ways, lost)
      }
    }
  }

  all_ways = ways_at(inventory, now)
  found = reach.explore(all_ways, lost)
  shut = find_shut(inventory, found.reached)
  out_of_reach =
    find_missing(inventory, now, lost, found.reached, Set.of(shut), proof_only(all_ways))
  recoverable = accounts.filter(account => found.reached.has(account))
  stranded = accounts.filter(account => not found.reached.has(account)).map(account => Stranded {
    account,
    is_lost: lost.has(account),
    combinations: explain(inventory, account, out_of_reach),
  })

  steps = reach.steps_toward(recoverable, found.steps)
  shut_places =
    shut.map(place => Shut { place, combinations: explain(inventory, place, out_of_reach) })
  Recovery { recoverable, stranded, steps, shut_places }
}

// Rule 1 in NOTES.md. Each entry in `circle` is kept in one of them, or opens only with one of
// them. So it may be just accounts, or run through objects and places too.
pub proof fn accounts_that_only_unlock_each_other_are_stranded(
  inventory: Inventory,
  now: Moment,
  lost: [Key],
  asked: [Key],
  circle: [Key],
) {
  require every key in circle {
    (inventory.kept_in.get(key) is some(place) and circle.has(place))
      or (inventory.entries.get(key)?.kind is some(:account | :place)
        and every (opens, _), combination in inventory.combinations {
          opens != key or any need in combination.needs { circle.has(need) }
        })
  }

  // None of them is called recoverable, no step gets one, and any that's asked about is stranded.
  claim if recover(inventory, now, lost, asked) returns recovery {
    every key in circle {
      not recovery.recoverable.has(key)
        and not gets(recovery.steps, key)
        and if asked.has(key) { recovery.stranded.any(each => each.account == key) }
    }
  }

  // That carries over to the other reports, whose claims are about what's reachable.
  claim every key in circle { not is_reachable(key, ways_at(inventory, now), lost) }

  reach.a_closed_circle_is_out_of_reach(circle, ways_at(inventory, now), lost)
}

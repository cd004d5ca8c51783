// Finds the single points of failure, by losing each entry in turn.
import ./inventory { Inventory, Kind }
import ./reach { Way, is_reachable }
import ./recovery { ways_at }
import ./words { Key }

// One entry, and the other accounts that can be opened with it but not without it.
pub data Trial { lost: Key, kind: Kind, strands: List<Key> }

// An account that's stranded already is in no trial, since no loss makes it worse.
pub data Report { already_stranded: List<Key>, trials: List<Trial> }

spec fn is_exact(trial: Trial, inventory: Inventory, ways: [Way]) -> Bool {
  every key: Key {
    trial.strands.has(key)
      == (inventory.entries.get(key)?.kind == :account
        and key != trial.lost
        and is_reachable(key, ways, [])
        and not is_reachable(key, ways, [trial.lost]))
  }
}

// Accounts are tried as well as people and objects, since a provider can close one. The worst loss
// comes first, and ties are in the order that they were recorded.
pub fn report(inventory: Inventory, now: Moment) -> Report {
  claim every key, _ in inventory.entries {
    any trial in result.trials { trial.lost == key }
  }

  claim every trial in result.trials { is_exact(trial, inventory, ways_at(inventory, now)) }
  claim every key: Key {
    result.already_stranded.has(key)
      == (inventory.entries.get(key)?.kind == :account
        and not is_reachable(key, ways_at(inventory, now), []))
  }

  (ways, accounts) = (ways_at(inventory, now), inventory.accounts())
  usual = reach.explore(ways, []).reached
  var trials = List<Trial>()
  for lost, entry in inventory.entries {
    left = reach.explore(ways, [lost]).reached
    strands = accounts.filter(key => key != lost and usual.has(key) and not left.has(key))
    trials.push(Trial { lost, kind: entry.kind, strands })
  }

  trials.sort_by_int(trial => -trial.strands.size)
  Report { already_stranded: accounts.filter(key => not usual.has(key)), trials }
}

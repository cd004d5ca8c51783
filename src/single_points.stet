// Finds the single points of failure, by losing each entry in turn.
import json { Json }
import ./holding_views { HoldingView }
import ./inventory { Inventory, Kind }
import ./reach { Way, is_reachable }
import ./ways { ways_at }
import ./words { Key }

// One entry, and the other accounts that can be opened with it but not without it.
pub data Trial { lost: Key, kind: Kind, strands: List<Key> }

// An account that's stranded already is in no trial, since no loss makes it worse.
data Report { already_stranded: List<Key>, trials: List<Trial> }

spec fn loss_strands(lost: Key, account: Key, inventory: Inventory, ways: [Way]) -> Bool {
  inventory.entries.get(account)?.kind == :account
    and account != lost
    and is_reachable(account, ways, [])
    and not is_reachable(account, ways, [lost])
}

spec fn is_exact(trial: Trial, inventory: Inventory, ways: [Way]) -> Bool {
  every key: Key {
    trial.strands.has(key) == loss_strands(trial.lost, key, inventory, ways)
  }
}

// Accounts are tried as well as people, objects and places, since a provider can close one. The
// worst loss comes first, and ties are in the order that they were recorded.
fn report(inventory: Inventory, now: Moment) -> Report {
  claim every key, _ in inventory.entries {
    any trial in result.trials { trial.lost == key }
  }

  claim result.trials.size == inventory.entries.size
  claim every trial in result.trials { inventory.entries.get(trial.lost)?.kind == trial.kind }
  claim every trial in result.trials { is_exact(trial, inventory, ways_at(inventory, now)) }
  claim every key: Key {
    result.already_stranded.has(key)
      == (inventory.entries.get(key)?.kind == :account
        and not is_reachable(key, ways_at(inventory, now), []))
  }

  (ways, accounts) = (ways_at(inventory, now), inventory.accounts())
  usual = reach.explore(ways, []).reached
  var trials = List<Trial>()
  for lost, entry in inventory.entries {
    left = reach.explore(ways, [lost]).reached
    strands = accounts.filter(key => key != lost and usual.has(key) and not left.has(key))
    trials.push(Trial { lost, kind: entry.kind, strands })
  }

  trials.sort_by_int(trial => -trial.strands.size)
  Report { already_stranded: accounts.filter(key => not usual.has(key)), trials }
}

// A report as it's sent, with the holdings that it didn't count.
pub data Summary {
  single_points: List<Trial>,
  strand_nothing_more: List<Key>,
  already_stranded: List<Key>,
  ignored_holdings: List<HoldingView>,
}

pub Summary is Json

pub fn summarize(inventory: Inventory, now: Moment) -> Summary {
  spec ways = ways_at(inventory, now)

  // Each entry is in one of the two lists, and there's no room for it to be there twice.
  claim every key, _ in inventory.entries {
    result.strand_nothing_more.has(key) or any trial in result.single_points { trial.lost == key }
  }

  claim result.single_points.size + result.strand_nothing_more.size == inventory.entries.size
  claim every trial in result.single_points {
    not trial.strands.is_empty()
      and is_exact(trial, inventory, ways)
      and inventory.entries.get(trial.lost)?.kind == trial.kind
  }

  // Nothing is called safe to lose if losing it would strand an account.
  claim every key in result.strand_nothing_more {
    every account: Key { not loss_strands(key, account, inventory, ways) }
  }

  claim every key: Key {
    result.already_stranded.has(key)
      == (inventory.entries.get(key)?.kind == :account and not is_reachable(key, ways, []))
  }

  claim every object: Key, person: Key {
    (any view in result.ignored_holdings { view.object == object and view.person == person })
      == (inventory.holdings.get((object, person)) is some(holding)
        and not (holding.confirmed_until is some(until) and now < until))
  }

  Report { already_stranded, trials } = report(inventory, now)
  Summary {
    single_points: trials.filter(trial => not trial.strands.is_empty()),
    strand_nothing_more: trials.filter(trial => trial.strands.is_empty()).map(trial => trial.lost),
    already_stranded,
    ignored_holdings: holding_views.list_all(inventory, now)
      .filter(view => view.status is not :confirmed),
  }
}

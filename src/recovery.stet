// What stays reachable after a loss, and the steps that get back in.
import ./inventory { Inventory }
import ./reach { Way, gets, is_plan, is_reachable }
import ./words { Key }

// The only ways to get anything: a person is there to be asked, an object comes from a person whose
// confirmation hasn't expired, and an account opens with all of one of its combinations.
pub spec fn is_way(way: Way, inventory: Inventory, now: Moment) -> Bool {
  (inventory.entries.get(way.gives)?.kind == :person and way.needs.is_empty())
    or (any (object, person), holding in inventory.holdings {
      way.gives == object
        and way.needs == [person]
        and holding.confirmed_until is some(until)
        and now < until
    })
    or (any (account, _), combination in inventory.combinations {
      way.gives == account and way.needs == combination.needs and way.note == combination.note
    })
}

pub spec fn offers(ways: [Way], key: Key, needs: [Key]) -> Bool {
  any way in ways { way.gives == key and way.needs == needs }
}

// Of an account's combinations, the one that was recorded first is tried first.
pub fn ways_at(inventory: Inventory, now: Moment) -> List<Way> {
  claim every way in result { is_way(way, inventory, now) }
  claim every key, entry in inventory.entries {
    if entry.kind is :person { offers(result, key, []) }
  }

  claim every (object, person), holding in inventory.holdings {
    if holding.confirmed_until is some(until) and now < until { offers(result, object, [person]) }
  }

  claim every (account, _), combination in inventory.combinations {
    offers(result, account, combination.needs)
  }

  var ways = List<Way>()
  for key, entry in inventory.entries {
    if entry.kind is :person { ways.push(Way { gives: key, needs: [] }) }
  }

  for (object, person), holding in inventory.holdings {
    if holding.status(now) is :confirmed { ways.push(Way { gives: object, needs: [person] }) }
  }

  for (account, _), combination in inventory.combinations {
    ways.push(Way { gives: account, needs: combination.needs, note: combination.note })
  }

  ways
}

// `Missing.is_true` says what each of these means.
pub type Reason = lost | not_held | holder_lost | stranded

pub data Missing { key: Key, reason: Reason }
pub data Blocked { combination: Key, missing: List<Missing> }

// An account that can't be opened, and what each of its combinations lacks.
pub data Stranded { account: Key, is_lost: Bool, combinations: List<Blocked> }

pub data Recovery { recoverable: List<Key>, stranded: List<Stranded>, steps: List<Way> }

// Someone other than these people has a current confirmation of the object.
spec fn has_holder(object: Key, inventory: Inventory, now: Moment, besides: [Key]) -> Bool {
  any (held, person), holding in inventory.holdings {
    held == object
      and not besides.has(person)
      and holding.confirmed_until is some(until)
      and now < until
  }
}

// What each reason tells its reader. At most one of them is true of an entry.
spec fn Missing.is_true(self, inventory: Inventory, now: Moment, lost: [Key]) -> Bool {
  kind = inventory.entries.get(@key)?.kind
  is_confirmed = has_holder(@key, inventory, now, [])
  match @reason {
    :lost => lost.has(@key)
    :not_held => not lost.has(@key) and kind?.is_object == true and not is_confirmed
    :holder_lost =>
      not lost.has(@key) and is_confirmed and not has_holder(@key, inventory, now, lost)
    :stranded => not lost.has(@key) and kind == :account
  }
}

// Works out which of these accounts can be opened without what's lost, and how.
pub fn recover(inventory: Inventory, now: Moment, lost: [Key], accounts: [Key]) -> Recovery {
  spec ways = ways_at(inventory, now)
  claim is_plan(result.steps, ways, lost)
  claim every account in result.recoverable { gets(result.steps, account) }
  claim every account in accounts {
    result.recoverable.has(account) == is_reachable(account, ways, lost)
      and result.stranded.any(each => each.account == account)
        == not is_reachable(account, ways, lost)
  }

  // Whatever a stranded account is said to lack is out of reach, for the reason that's given.
  claim every account in result.stranded {
    every blocked in account.combinations {
      every missing in blocked.missing {
        not is_reachable(missing.key, ways, lost) and missing.is_true(inventory, now, lost)
      }
    }
  }

  found = reach.explore(ways_at(inventory, now), lost)
  confirmed = confirmed_objects(inventory, now)
  recoverable = accounts.filter(account => found.reached.has(account))
  stranded = accounts.filter(account => not found.reached.has(account)).map(account => Stranded {
    account,
    is_lost: lost.has(account),
    combinations: explain(inventory, account, found.reached, confirmed, lost),
  })

  steps = reach.steps_toward(recoverable, found.steps)
  Recovery { recoverable, stranded, steps }
}

// If each combination of these accounts needs one of them, then no recovery calls one recoverable.
pub proof fn accounts_that_only_unlock_each_other_are_stranded(
  inventory: Inventory,
  now: Moment,
  lost: [Key],
  asked: [Key],
  circle: [Key],
) {
  require every key in circle { inventory.entries.get(key)?.kind == :account }
  require every (account, _), combination in inventory.combinations {
    if circle.has(account) {
      any need in combination.needs { circle.has(need) }
    }
  }

  claim if recover(inventory, now, lost, asked) returns recovery {
    every key in circle { not recovery.recoverable.has(key) }
  }

  reach.a_closed_circle_is_out_of_reach(circle, ways_at(inventory, now), lost)
}

// The objects that anyone has a current confirmation of, even someone who's lost.
fn confirmed_objects(inventory: Inventory, now: Moment) -> Set<Key> {
  claim every object: Key { result.has(object) == has_holder(object, inventory, now, []) }

  var objects = Set<Key>()
  for (object, _), holding in inventory.holdings {
    if holding.status(now) is :confirmed { objects.add(object) }
  }

  objects
}

fn explain(
  inventory: Inventory,
  account: Key,
  reached: Set<Key>,
  confirmed: Set<Key>,
  lost: [Key],
) -> List<Blocked> {
  claim every blocked in result {
    every missing in blocked.missing {
      inventory.entries.has(missing.key)
        and not reached.has(missing.key)
        and missing.reason == reason_for(inventory, missing.key, confirmed, lost)
    }
  }

  inventory.combinations.filter_map(((opens, key), combination) => {
    if opens != account { return none }
    missing = combination.needs.filter(need => not reached.has(need))
    Blocked {
      combination: key,
      missing: missing.map(need => Missing {
        key: need,
        reason: reason_for(inventory, need, confirmed, lost),
      }),
    }
  })
}

fn reason_for(inventory: Inventory, missing: Key, confirmed: Set<Key>, lost: [Key]) -> Reason {
  if lost.has(missing) {
    :lost
  } else if inventory.kind_of(missing) == :account {
    :stranded
  } else if confirmed.has(missing) {
    :holder_lost  // If anyone who confirmed it were left, it wouldn't be missing.
  } else {
    :not_held
  }
}

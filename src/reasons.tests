import ./holding_views
import ./recovery { Shut, Stranded, recover }
import ./samples { Thing, World, can_get, food_bank_office, places_around, today }

fn is_shut_in_model(inventory: Inventory, now: Moment, lost: [Key], place: Key) -> Bool {
  not inventory.combinations.any(((opens, _), combination) => {
    opens == place and combination.needs.all(need => can_get(inventory, now, need, lost))
  })
}

fn modeled_missing(inventory: Inventory, now: Moment, lost: [Key], key: Key) -> Missing {
  (kind, around) = (inventory.entries[key].kind, places_around(inventory, key))
  lost_place: Key? = around.last_where(place => lost.has(place))
  shut_place: Key? = around.last_where(place => is_shut_in_model(inventory, now, lost, place))
  holders = holding_views.list_all(inventory, now)
    .filter(view => view.object == key and view.status is :confirmed)
  reasons: List<(Reason, Bool, Key?)> = [
    (:lost, lost.has(key), none),
    (:place_lost, lost_place is not none, lost_place),
    (:not_held, kind.is_object and holders.is_empty(), none),
    (:holder_lost, kind.is_object and holders.all(view => lost.has(view.person)), none),
    (:place_shut, shut_place is not none, shut_place),
    (:stranded, kind is :account, none),
  ]
  (reason, _, place) = reasons.first_where(each => each.1) else panic("no reason is true")
  Missing { key, reason, place }
}

fn modeled_lacks(inventory: Inventory, now: Moment, lost: [Key], entry: Key) -> List<Blocked> {
  inventory.combinations.filter(((opens, _), _) => opens == entry).map(((_, key), combination) => {
    lacked = combination.needs.filter(need => not can_get(inventory, now, need, lost))
    Blocked {
      combination: key,
      missing: lacked.map(need => modeled_missing(inventory, now, lost, need)),
    }
  })
}

// Returns the reasons that came up.
fn check_explanations(inventory: Inventory, now: Moment, lost: [Key]) -> List<Reason> {
  recovery = recover(inventory, now, lost, inventory.accounts())
  accounts = inventory.accounts().filter(key => not can_get(inventory, now, key, lost))
  expect recovery.stranded == accounts.map(account => Stranded {
    account,
    is_lost: lost.has(account),
    combinations: modeled_lacks(inventory, now, lost, account),
  })

  shut = inventory.entries.keys()
    .filter(key => inventory.kind_of(key) == :place and is_shut_in_model(inventory, now, lost, key))
  expect recovery.shut_places
    == shut.map(place => Shut { place, combinations: modeled_lacks(inventory, now, lost, place) })

  recovery.stranded
    .flat_map(each => each.combinations)
    .flat_map(each => each.missing)
    .map(each => each.reason)
}

test "each stranded account and shut place lacks just what the model can't get" (
  world: World,
  things: [Thing?; 2],
) {
  _ = check_explanations(world.inventory(), today, things.filter_map(thing => thing?.key))
}

test "every set of losses in the office gets the model's reasons, and each reason comes up" {
  inventory = food_bank_office()
  keys = inventory.entries.keys()
  var seen = Set<Reason>()
  for bits in 0..(1 << keys.size) {
    var lost = List<Key>()
    for at, key in keys {
      if ((bits >> at) & 1) == 1 { lost.push(key) }
    }

    for now in [today, today + 24h * 10] { seen.extend(check_explanations(inventory, now, lost)) }
  }

  expect seen == Set.of(Reason.all)
}

import ./holding_views
import ./samples { Thing, World, can_get, food_bank, food_bank_office, places_around, today }

fn after_losing(inventory: Inventory, now: Moment, lost: [Key]) -> Recovery {
  recover(inventory, now, lost, inventory.accounts())
}

fn order(recovery: Recovery) -> List<Key> { recovery.steps.map(step => step.gives) }

test "the phone opens the email, and that opens the rest" {
  recovery = after_losing(food_bank(), today, [])
  expect order(recovery) == ["ann", "bob", "phone", "email", "bank", "vault"]
  expect recovery.stranded.is_empty()
}

test "a plan for one account has only the steps that it needs" {
  expect order(recover(food_bank(), today, [], ["vault"])) == ["ann", "phone", "email", "vault"]
}

test "without the phone or its holder, the email and the vault only unlock each other" {
  lost: Key = each("phone", "ann")
  recovery = after_losing(food_bank(), today, [lost])
  expect recovery.recoverable.is_empty() and recovery.steps.is_empty()

  reason: Reason = if lost == "phone" { :lost } else { :holder_lost }
  expect recovery.stranded[1] == Stranded {
    account: "email",
    is_lost: false,
    combinations: [
      Blocked { combination: "codes", missing: [Missing { key: "vault", reason: :stranded }] },
      Blocked { combination: "sms", missing: [Missing { key: "phone", reason }] },
    ],
  }
}

test "a paper code helps only while it's confirmed" {
  var inventory = food_bank()
  inventory.set_confirmation("kit", "bob", today + 1h)
  expect order(after_losing(inventory, today, ["ann"])) == ["bob", "kit", "vault", "email", "bank"]
  expect after_losing(inventory, today + 1h, ["ann"]).recoverable.is_empty()
}

test "a lost holder is the reason only until their confirmation expires" {
  expiry = today + 24h * 30
  now = each(expiry - 1ms, expiry)
  reason: Reason = if now < expiry { :holder_lost } else { :not_held }
  expect after_losing(food_bank(), now, ["ann"]).stranded[1].combinations[1].missing
    == [Missing { key: "phone", reason }]
}

test "a lost account opens nothing, even if its combination is at hand" {
  recovery = after_losing(food_bank(), today, ["email"])
  expect recovery.stranded.map(stranded => stranded.is_lost) == [false, true, false]
}

test "a recovery agrees with the model, and has no idle step" (world: World, things: [Thing?; 2]) {
  (inventory, lost) = (world.inventory(), things.filter_map(thing => thing?.key))
  recovery = after_losing(inventory, today, lost)
  expect recovery.recoverable
    == inventory.accounts().filter(key => can_get(inventory, today, key, lost))
  expect Set.of(order(recovery)).size == recovery.steps.size
  for step in recovery.steps {
    expect recovery.recoverable.has(step.gives)
      or recovery.steps.any(later => later.needs.has(step.gives))
  }
}

fn is_shut_in_model(inventory: Inventory, now: Moment, lost: [Key], place: Key) -> Bool {
  not inventory.combinations.any(((opens, _), combination) => {
    opens == place and combination.needs.all(need => can_get(inventory, now, need, lost))
  })
}

fn modeled_missing(inventory: Inventory, now: Moment, lost: [Key], key: Key) -> Missing {
  (kind, around) = (inventory.entries[key].kind, places_around(inventory, key))
  lost_place: Key? = around.last_where(place => lost.has(place))
  shut_place: Key? = around.last_where(place => is_shut_in_model(inventory, now, lost, place))
  holders = holding_views.list_all(inventory, now)
    .filter(view => view.object == key and view.status is :confirmed)
  reasons: List<(Reason, Bool, Key?)> = [
    (:lost, lost.has(key), none),
    (:place_lost, lost_place is not none, lost_place),
    (:not_held, kind.is_object and holders.is_empty(), none),
    (:holder_lost, kind.is_object and holders.all(view => lost.has(view.person)), none),
    (:place_shut, shut_place is not none, shut_place),
    (:stranded, kind is :account, none),
  ]
  (reason, _, place) = reasons.first_where(each => each.1) else panic("no reason is true")
  Missing { key, reason, place }
}

fn modeled_lacks(inventory: Inventory, now: Moment, lost: [Key], entry: Key) -> List<Blocked> {
  inventory.combinations.filter(((opens, _), _) => opens == entry).map(((_, key), combination) => {
    lacked = combination.needs.filter(need => not can_get(inventory, now, need, lost))
    Blocked {
      combination: key,
      missing: lacked.map(need => modeled_missing(inventory, now, lost, need)),
    }
  })
}

// Returns the reasons that came up.
fn check_explanations(inventory: Inventory, now: Moment, lost: [Key]) -> List<Reason> {
  recovery = after_losing(inventory, now, lost)
  accounts = inventory.accounts().filter(key => not can_get(inventory, now, key, lost))
  expect recovery.stranded == accounts.map(account => Stranded {
    account,
    is_lost: lost.has(account),
    combinations: modeled_lacks(inventory, now, lost, account),
  })

  shut = inventory.entries.keys()
    .filter(key => inventory.kind_of(key) == :place and is_shut_in_model(inventory, now, lost, key))
  expect recovery.shut_places
    == shut.map(place => Shut { place, combinations: modeled_lacks(inventory, now, lost, place) })

  recovery.stranded
    .flat_map(each => each.combinations)
    .flat_map(each => each.missing)
    .map(each => each.reason)
}

test "each stranded account and shut place lacks just what the model can't get" (
  world: World,
  things: [Thing?; 2],
) {
  _ = check_explanations(world.inventory(), today, things.filter_map(thing => thing?.key))
}

test "every set of losses in the office gets the model's reasons, and each reason comes up" {
  inventory = food_bank_office()
  keys = inventory.entries.keys()
  var seen = Set<Reason>()
  for bits in 0..(1 << keys.size) {
    var lost = List<Key>()
    for at, key in keys {
      if ((bits >> at) & 1) == 1 { lost.push(key) }
    }

    for now in [today, today + 24h * 10] { seen.extend(check_explanations(inventory, now, lost)) }
  }

  expect seen == Set.of(Reason.all)
}

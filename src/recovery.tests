import ./reasons { Missing, Reason }
import ./samples { Thing, World, can_get, food_bank, today }

fn after_losing(inventory: Inventory, now: Moment, lost: [Key]) -> Recovery {
  recover(inventory, now, lost, inventory.accounts())
}

fn order(recovery: Recovery) -> List<Key> { recovery.steps.map(step => step.gives) }

test "the phone opens the email, and that opens the rest" {
  recovery = after_losing(food_bank(), today, [])
  expect order(recovery) == ["ann", "bob", "phone", "email", "bank", "vault"]
  expect recovery.stranded.is_empty()
}

test "a plan for one account has only the steps that it needs" {
  expect order(recover(food_bank(), today, [], ["vault"])) == ["ann", "phone", "email", "vault"]
}

test "without the phone or its holder, the email and the vault only unlock each other" {
  lost: Key = each("phone", "ann")
  recovery = after_losing(food_bank(), today, [lost])
  expect recovery.recoverable.is_empty() and recovery.steps.is_empty()

  reason: Reason = if lost == "phone" { :lost } else { :holder_lost }
  expect recovery.stranded[1] == Stranded {
    account: "email",
    is_lost: false,
    combinations: [
      Blocked { combination: "codes", missing: [Missing { key: "vault", reason: :stranded }] },
      Blocked { combination: "sms", missing: [Missing { key: "phone", reason }] },
    ],
  }
}

test "a paper code helps only while it's confirmed" {
  var inventory = food_bank()
  inventory.set_confirmation("kit", "bob", today + 1h)
  expect order(after_losing(inventory, today, ["ann"])) == ["bob", "kit", "vault", "email", "bank"]
  expect after_losing(inventory, today + 1h, ["ann"]).recoverable.is_empty()
}

test "a lost holder is the reason only until their confirmation expires" {
  expiry = today + 24h * 30
  now = each(expiry - 1ms, expiry)
  reason: Reason = if now < expiry { :holder_lost } else { :not_held }
  expect after_losing(food_bank(), now, ["ann"]).stranded[1].combinations[1].missing
    == [Missing { key: "phone", reason }]
}

test "a lost account opens nothing, even if its combination is at hand" {
  recovery = after_losing(food_bank(), today, ["email"])
  expect recovery.stranded.map(stranded => stranded.is_lost) == [false, true, false]
}

test "a recovery agrees with the model, and has no idle step" (world: World, things: [Thing?; 2]) {
  (inventory, lost) = (world.inventory(), things.filter_map(thing => thing?.key))
  recovery = after_losing(inventory, today, lost)
  expect recovery.recoverable
    == inventory.accounts().filter(key => can_get(inventory, today, key, lost))
  expect Set.of(order(recovery)).size == recovery.steps.size
  for step in recovery.steps {
    expect recovery.recoverable.has(step.gives)
      or recovery.steps.any(later => later.needs.has(step.gives))
  }
}

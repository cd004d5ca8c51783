fn with_email() -> Inventory {
  var inventory = Inventory()
  inventory.put_entry("ann", Entry { kind: :person, name: "Ann" })
  inventory.put_entry("phone", Entry { kind: :device, name: "Phone" })
  inventory.put_entry("email", Entry { kind: :account, name: "Email" })
  inventory.put_combination("email", "usual", Combination { needs: ["ann", "phone"] })
  inventory.put_combination("email", "support", Combination { needs: ["ann"] })
  inventory
}

test "an entry can be renamed, but keeps its kind" {
  var inventory = with_email()
  inventory.put_entry("email", Entry { kind: :account, name: "Mail" })
  expect inventory.entries["email"].name == "Mail" and inventory.combinations.size == 2
  expect inventory.put_entry("email", Entry { kind: :person, name: "Mail" }) fails error.Error {
    status: 409,
    ..,
  }
}

test "a combination opens a recorded account with recorded entries" {
  var inventory = with_email()
  expect inventory.put_combination(each("phone", "bank"), "a", Combination {
    needs: ["ann"],
  }) fails error.Error { status: 404, .. }

  expect inventory.put_combination("email", "a", Combination {
    needs: ["ann", "bob"],
  }) fails error.Error { status: 400, .. }
}

test "removing an entry removes each combination that needs it or opens it" {
  var inventory = with_email()
  inventory.remove_entry("phone")
  expect inventory.combinations.keys() == [("email", "support")]
  inventory.remove_entry("email")
  expect inventory.combinations.is_empty()
}

test "a full register takes edits, but nothing new" {
  var inventory = with_email()
  (device, combination) = (Entry { kind: :device, name: "Key" }, Combination { needs: ["ann"] })
  for i in 3..500 { inventory.put_entry("{i}", device) }
  for i in 2..1_000 { inventory.put_combination("email", "{i}", combination) }

  inventory.put_entry("phone", device)
  inventory.put_combination("email", "usual", combination)
  expect inventory.put_entry("new", device) fails error.Error { status: 409, .. }
  expect inventory.put_combination("email", "new", combination) fails error.Error {
    status: 409,
    ..,
  }
}

test "places' combinations and accounts' share one limit" {
  var inventory = with_email()
  inventory.put_entry("office", Entry { kind: :place, name: "Office" })
  combination = Combination { needs: ["ann"] }
  for i in 2..1_000 { inventory.put_combination("office", "{i}", combination) }

  expect inventory.put_combination(each("email", "office"), "new", combination) fails error.Error {
    status: 409,
    ..,
  }
}

test "a register takes 1,000 holdings, and another only when one has gone" {
  var inventory = with_email()
  for i in 0..25 {
    inventory.put_entry("person-{i}", Entry { kind: :person, name: "Trustee" })
  }

  for i in 0..40 {
    inventory.put_entry("key-{i}", Entry { kind: :device, name: "Key" })
  }

  for i in 0..1_000 { inventory.add_holding("key-{i / 25}", "person-{i % 25}") }

  inventory.add_holding("key-0", "person-0")
  inventory.set_confirmation("key-0", "person-0", Moment.epoch())
  expect inventory.add_holding("phone", "ann") fails error.Error { status: 409, .. }
  expect inventory.holdings.size == 1_000

  inventory.remove_holding("key-0", "person-0")
  expect inventory.add_holding("phone", "ann") succeeds
}

test "a register takes 100 planned withdrawals, and another only when one has gone" {
  var inventory = with_email()
  withdrawal = Withdrawal { entry: "phone", holder: none, on: time.date(Moment.epoch()) }
  for i in 0..100 { inventory.plan_withdrawal("{i}", withdrawal) }

  inventory.plan_withdrawal("0", Withdrawal { ..withdrawal, entry: "email" })
  expect inventory.plan_withdrawal("new", withdrawal) fails error.Error { status: 409, .. }

  // That refusal comes before a bad successor's.
  to_nobody = Withdrawal { ..withdrawal, successor: "nobody" }
  expect inventory.plan_withdrawal("new", to_nobody) fails error.Error { status: 409, .. }
  expect inventory.withdrawals.size == 100 and inventory.withdrawals["0"].entry == "email"

  inventory.cancel_withdrawal("0")
  expect inventory.plan_withdrawal("new", withdrawal) succeeds
}

test "removing a person or an object removes their holdings" {
  var inventory = with_email()
  inventory.add_holding("phone", "ann")
  inventory.remove_entry(each("ann", "phone"))
  expect inventory.holdings.is_empty()
}

test "a confirmation has expired at the moment that it names" {
  until = Moment.epoch() + 1h
  expect Holding { confirmed_until: until }.status(until - 1ms) == :confirmed
  expect Holding { confirmed_until: until }.status(until) == :expired
}

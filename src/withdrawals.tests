import ./samples { Thing, World, can_get, food_bank, today }

fn in_days(days: Int, entry: Key, holder: Key? = none) -> Withdrawal {
  Withdrawal { entry, holder, on: time.date(today + 24h * days) }
}

fn causes(inventory: Inventory, withdrawal: Withdrawal) -> List<Text> {
  risks(inventory, withdrawal, today).map(risk => "{risk.account}: {risk.cause}")
}

fn all_by(cause: Cause) -> List<Text> {
  ["vault", "email", "bank"].map(account => "{account}: {cause}")
}

// Ann's phone is confirmed for 30 days, and Bo's kit for 10.
fn with_two_ways_in() -> Inventory {
  var inventory = food_bank()
  inventory.set_confirmation("kit", "bo", today + 24h * 10)
  inventory
}

test "withdrawing the only way in strands everything behind it" {
  withdrawal = each(in_days(1, "ann"), in_days(1, "phone"), in_days(1, "phone", "ann"))
  expect causes(food_bank(), withdrawal) == all_by(:this_withdrawal)
  expect causes(with_two_ways_in(), withdrawal).is_empty()
}

test "an account that's being closed isn't stranded, but what depends on it is" {
  expect causes(with_two_ways_in(), in_days(1, "email")) == ["bank: this_withdrawal"]
}

test "two withdrawals that are each safe can strand an account together" {
  var inventory = with_two_ways_in()
  inventory.plan_withdrawal("shred", in_days(2, "kit"))
  expect causes(inventory, in_days(1, "phone")).is_empty()
  expect causes(inventory, in_days(each(2, 3), "phone")) == all_by(:other_withdrawals)
}

test "overdue withdrawals are all checked as if they happened today" {
  var inventory = with_two_ways_in()
  inventory.plan_withdrawal("shred", in_days(-1, "kit"))
  expect causes(inventory, in_days(-5, "phone")) == all_by(:other_withdrawals)
}

test "a withdrawal can't rely on a confirmation that expires by the end of its day" {
  expect causes(with_two_ways_in(), in_days(9, "phone")).is_empty()
  expect causes(with_two_ways_in(), in_days(each(10, 3_000_000), "phone"))
    == all_by(:expiring_confirmations)
}

test "a withdrawal doesn't look safe because its accounts are stranded already" {
  var inventory = food_bank()
  inventory.set_confirmation("phone", "ann", today)
  expect causes(inventory, in_days(1, "ann")) == all_by(:already_stranded)
}

test "a check agrees with the model" (world: World, leaving: Thing, earlier: Thing) {
  var inventory = world.inventory()
  inventory.plan_withdrawal("earlier", in_days(-1, earlier.key))
  end_of_day = time.date(today).start_of_day() + 24h
  expected = inventory.accounts().filter(key => {
    key != leaving.key
      and if key == earlier.key {
        not can_get(inventory, today, key, [leaving.key])
      } else {
        not can_get(inventory, end_of_day, key, [leaving.key, earlier.key])
      }
  })

  expect risks(inventory, in_days(0, leaving.key), today).map(risk => risk.account) == expected
}

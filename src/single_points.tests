import ./samples { World, can_get, food_bank, today }

fn losses(found: Report) -> List<Text> {
  found.trials.map(trial => "{trial.lost}: {trial.strands.join(" ")}")
}

test "every entry is tried, and the worst loss comes first" {
  expect losses(report(food_bank(), today)) == [
    "ann: vault email bank",
    "phone: vault email bank",
    "email: vault bank",
    "bob: bank",
    "kit: ",
    "vault: ",
    "bank: ",
  ]
}

test "a second way in removes a single point of failure, until its confirmation expires" {
  var inventory = food_bank()
  inventory.set_confirmation("kit", "bob", today + 1h)
  expect losses(report(inventory, today)).has("phone: ")
  expect losses(report(inventory, today + 1h)).has("phone: vault email bank")
}

test "when everything is stranded, the report doesn't look clean" {
  expect report(food_bank(), today + 24h * 30).already_stranded == ["vault", "email", "bank"]
}

test "a report agrees with the model" (world: World) {
  inventory = world.inventory()
  found = report(inventory, today)
  expect found.trials.map(trial => trial.lost).sorted() == inventory.entries.keys().sorted()
  for trial in found.trials {
    expect trial.strands == inventory.accounts().filter(key => {
      key != trial.lost
        and can_get(inventory, today, key, [])
        and not can_get(inventory, today, key, [trial.lost])
    })
  }
}

test "a summary puts each entry in the list that the model does, worst first" (world: World) {
  inventory = world.inventory()
  summary = summarize(inventory, today)
  for lost, _ in inventory.entries {
    is_single_point = inventory.accounts().any(key => {
      key != lost
        and can_get(inventory, today, key, [])
        and not can_get(inventory, today, key, [lost])
    })

    counts = (
      summary.single_points.count(trial => trial.lost == lost),
      summary.strand_nothing_more.count(key => key == lost),
    )
    expect counts == if is_single_point { (1, 0) } else { (0, 1) }
  }

  expect summary.single_points.map(trial => -trial.strands.size).is_sorted()
}

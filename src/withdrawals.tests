import ./inventory { Entry }
import ./samples { Thing, World, can_get, food_bank, food_bank_office, today }

fn in_days(days: Int, entry: Key, holder: Key? = none) -> Withdrawal {
  Withdrawal { entry, holder, on: time.date(today + 24h * days) }
}

fn causes(inventory: Inventory, withdrawal: Withdrawal) -> List<Text> {
  risks(inventory, withdrawal, today).map(risk => "{risk.account}: {risk.cause}")
}

fn all_by(cause: Cause) -> List<Text> {
  ["vault", "email", "bank"].map(account => "{account}: {cause}")
}

// Ann's phone is confirmed for 30 days, and Bob's kit for 10.
fn with_two_ways_in() -> Inventory {
  var inventory = food_bank()
  inventory.set_confirmation("kit", "bob", today + 24h * 10)
  inventory
}

test "withdrawing the only way in strands everything behind it" {
  withdrawal = each(in_days(1, "ann"), in_days(1, "phone"), in_days(1, "phone", "ann"))
  expect causes(food_bank(), withdrawal) == all_by(:this_withdrawal)
  expect causes(with_two_ways_in(), withdrawal).is_empty()
}

test "an account that's being closed isn't stranded, but what depends on it is" {
  expect causes(with_two_ways_in(), in_days(1, "email")) == ["bank: this_withdrawal"]
}

test "two withdrawals that are each safe can strand an account together" {
  var inventory = with_two_ways_in()
  inventory.plan_withdrawal("shred", in_days(2, "kit"))
  expect causes(inventory, in_days(1, "phone")).is_empty()
  expect causes(inventory, in_days(each(2, 3), "phone")) == all_by(:other_withdrawals)
}

test "overdue withdrawals are all checked as if they happened today" {
  var inventory = with_two_ways_in()
  inventory.plan_withdrawal("shred", in_days(-1, "kit"))
  expect causes(inventory, in_days(-5, "phone")) == all_by(:other_withdrawals)
}

test "a withdrawal can't rely on a confirmation that expires by the end of its day" {
  expect causes(with_two_ways_in(), in_days(9, "phone")).is_empty()
  expect causes(with_two_ways_in(), in_days(each(10, 3_000_000), "phone"))
    == all_by(:expiring_confirmations)
}

test "a withdrawal doesn't look safe because its accounts are stranded already" {
  var inventory = food_bank()
  inventory.set_confirmation("phone", "ann", today)
  expect causes(inventory, in_days(1, "ann")) == all_by(:already_stranded)
}

test "a check agrees with the model" (world: World, leaving: Thing, earlier: Thing) {
  var inventory = world.inventory()
  inventory.plan_withdrawal("earlier", in_days(-1, earlier.key))
  end_of_day = time.date(today).start_of_day() + 24h
  expected = inventory.accounts().filter(key => {
    key != leaving.key
      and if key == earlier.key {
        not can_get(inventory, today, key, [leaving.key])
      } else {
        not can_get(inventory, end_of_day, key, [leaving.key, earlier.key])
      }
  })

  expect risks(inventory, in_days(0, leaving.key), today).map(risk => risk.account) == expected
}

// The model takes nothing out of the inventory. It treats what's withdrawn as lost, even if it has
// a successor, who can't have confirmed what they're yet to be given.
fn strands(inventory: Inventory, gone: [Withdrawal], at: Moment, account: Key) -> Bool {
  lost = gone.filter(each => each.holder is none).map(each => each.entry)
  given_up: List<(Key, Key)> = gone.filter_map(each => (each.entry, try each.holder))
  not lost.has(account) and not can_get(inventory, at, account, lost, given_up)
}

fn modeled_risks(inventory: Inventory, withdrawal: Withdrawal, now: Moment) -> List<Risk> {
  var all = inventory.withdrawals.values()
    .filter(other => { other.on <= withdrawal.on or other.on.start_of_day() <= now })
  all.push(withdrawal)

  var midnight = withdrawal.on.start_of_day() + 24h
  while midnight <= now { midnight += 24h }

  inventory.accounts().filter_map(account => {
    if account == withdrawal.entry { return none }
    cause = try Cause.all.first_where(each => match each {
      :already_stranded => strands(inventory, [], now, account)
      :this_withdrawal => strands(inventory, [withdrawal], now, account)
      :other_withdrawals => strands(inventory, all, now, account)
      :expiring_confirmations => strands(inventory, all, midnight, account)
    })

    Risk { account, cause }
  })
}

// A withdrawal of each entry, and of each holding.
fn possible_withdrawals(inventory: Inventory, days: Int) -> List<Withdrawal> {
  inventory.entries.keys().map(key => in_days(days, key))
    + inventory.holdings.keys().map(((object, person)) => in_days(days, object, person))
}

// A withdrawal of each person and of each holding, with each other person as its successor.
fn possible_handovers(inventory: Inventory, days: Int) -> List<Withdrawal> {
  people = inventory.entries.keys().filter(key => inventory.kind_of(key) == :person)
  possible_withdrawals(inventory, days)
    .filter(each => each.holder is not none or people.has(each.entry))
    .flat_map(each => {
      others = people.filter(person => person != each.entry and person != each.holder)
      others.map(successor => Withdrawal { ..each, successor })
    })
}

fn possible_plans(inventory: Inventory, days: Int) -> List<Withdrawal> {
  possible_withdrawals(inventory, days) + possible_handovers(inventory, days)
}

type Days = Int where -2 <= it <= 2
data Planned { choice: u8, days: Days }

test "any withdrawal on any day gets the model's causes" (world: World, others: [Planned?; 3]) {
  var inventory = world.inventory()
  for i, slot in others {
    other = slot else continue
    choices = possible_plans(inventory, other.days)
    inventory.plan_withdrawal("{i}", choices[Int(other.choice) % choices.size])
  }

  for days in -1..=2 {
    for withdrawal in possible_plans(inventory, days) {
      expect risks(inventory, withdrawal, today) == modeled_risks(inventory, withdrawal, today)
    }
  }
}

// Generated worlds seldom have two ways in, which the last two causes need.
test "every pair of withdrawals gets the model's causes, and each cause comes up" {
  start = each(with_two_ways_in(), food_bank_office())
  var seen = Set<Cause>()
  days = [-2, -1, 0, 9, 10, 30]
  choices = days.flat_map(each => possible_plans(start, each))
  for other in choices {
    var inventory = copy start
    inventory.plan_withdrawal("other", other)
    for withdrawal in choices {
      for now in [today, today + 24h * 30] {
        found = risks(inventory, withdrawal, now)
        expect found == modeled_risks(inventory, withdrawal, now)
        seen.extend(found.map(risk => risk.cause))
      }
    }
  }

  expect seen == Set.of(Cause.all)
}

test "a handover leaves the model's holdings, in the model's order" (world: World) {
  var before = world.inventory()
  before.put_entry("cyd", Entry { kind: :person, name: "Cyd" })
  for handover in possible_handovers(before, 0) {
    successor = handover.successor else panic("a handover has a successor")
    given_up = before.holdings.keys().filter(((object, person)) => {
      person == handover.entry or (object == handover.entry and person == handover.holder)
    })

    var expected = before.holdings.filter((id, _) => not given_up.has(id))
    for (object, _) in given_up { _ = expected.get_or_insert((object, successor), Holding {}) }

    expect without(before, handover).holdings.entry_list() == expected.entry_list()
  }
}

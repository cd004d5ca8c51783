import ./inventory { Entry }
import ./recovery
import ./register { Founder }
import ./samples { Thing, World, can_get, food_bank, today }
import ./words { Name }

fn printed(inventory: Inventory, lost: [Key]) -> Text {
  empty = Register("Food bank", 180, Founder { key: "ann", name: "Ann" }, "member")
  found = recovery.recover(inventory, today, lost, inventory.accounts())
  text_of(Register { ..empty, inventory }, today, lost, none, found)
}

test "a plan numbers its steps, and says where each need came from" {
  expect printed(food_bank(), []) == """
    Recovery plan for Food bank
    As of 2027-01-15

    Steps
    1. Contact Ann.
    2. Contact Bob.
    3. Get Office phone from Ann (step 1).
    4. Open Email with Office phone (step 3).
       Note: Ask for a text
    5. Open Bank with Bob (step 2) and Email (step 4).
    6. Open Vault with Email (step 4).

    """
}

test "a plan says why each account is stranded" {
  var inventory = food_bank()
  inventory.put_entry("site", Entry { kind: :account, name: "Website" })
  expect printed(inventory, ["phone", "bank"]) == """
    Recovery plan for Food bank
    As of 2027-01-15
    Without Office phone and Bank

    Steps
    There's no way back in.

    Stranded
    - Vault
      Combination "reset" lacks Email (stranded).
      Combination "kit" lacks Emergency kit (no confirmed holder).
    - Email
      Combination "codes" lacks Vault (stranded).
      Combination "sms" lacks Office phone (lost).
    - Bank is lost.
    - Website has no recorded combination.

    """
}

test "a plan that uses the spare phone doesn't read as if it used the lost one" {
  var inventory = food_bank()
  inventory.put_entry("old-phone", Entry { kind: :device, name: "Office phone" })
  text = printed(inventory, ["old-phone"])
  expect text.contains("Without Office phone [old-phone]\n")
  expect text.contains("3. Get Office phone [phone] from Ann (step 1).\n")
}

// What each of a plan's lines is about, as a reader would take it, who overlooks case and padding.
fn subjects(text: Str) -> List<Text> {
  text.lines().filter_map(line => {
    words = line.lower_ascii().words().map(word => Text(word.trim_chars(".")))
    first = try words.first()
    from = if first == "without" or first == "-" {
      1
    } else if first[0].is_digit() {
      2
    } else {
      return none
    }

    rest = words[from..]
    end = rest.find_where(word => word is "from" | "with" | "is" | "has") else rest.size
    rest[..end].join(" ")
  })
}

type Choice = Int where 0 <= it <= 3

test "whatever they're named, a reader can tell a plan's entries apart" (
  world: World,
  choices: [Choice; 11],
  lost: Thing,
) {
  var inventory = world.inventory()
  names: List<Text> = ["Sam", "sam", " Sam ", "Spare"]
  for i, thing in Thing.all {
    inventory.put_entry(thing.key, Entry { kind: thing.kind, name: names[choices[i]] })
  }

  found = recovery.recover(inventory, today, [lost.key], inventory.accounts())
  var mentioned = Set.of(found.steps.map(step => step.gives) + inventory.accounts())
  mentioned.add(lost.key)
  mentioned.extend(found.shut_places.map(shut => shut.place))
  expect Set.of(subjects(printed(inventory, [lost.key]))).size == mentioned.size
}

// Each renaming gives one entry another's name, or what a plan would call the other by then.
test "no two entries are called the same, even if they're named after each other" (
  world: World,
  renamings: List<(Thing, Thing, Choice)>,
) {
  var inventory = world.inventory()
  for (renamed, other, choice) in renamings {
    label = labels_of(inventory)[other.key]
    names = [Text(inventory.entries[other.key].name), label, label.upper_ascii(), " {label} "]
    name = Name.of(names[choice]) else continue
    inventory.put_entry(renamed.key, Entry { kind: renamed.kind, name })

    // A plan names each loss, so this has every entry.
    without = printed(inventory, inventory.entries.keys()).lines()[2].trim_prefix("Without ")
    called = without.replace(" and ", ",").split(',').map(each => each.trim().lower_ascii())
    expect Set.of(called).size == inventory.entries.size
  }
}

test "a name with a bracket has its key, even if nothing else is like it" {
  var inventory = food_bank()
  inventory.put_entry("phone", Entry { kind: :device, name: "Phone [" })
  expect printed(inventory, ["phone"]).contains("\nWithout Phone [ [phone]\n")
}

test "a new register's plan says that there's nothing to recover" {
  expect printed(Inventory(), []).ends_with("Steps\nNo accounts are recorded.\n")
}

test "a plan says that there's no way back in just when it has accounts, and all are stranded" (
  world: World,
) {
  var inventory = world.inventory()
  for account in inventory.accounts().first_items(each(0..=4)) { inventory.remove_entry(account) }

  accounts = inventory.accounts()
  is_locked_out =
    not accounts.is_empty() and not accounts.any(key => can_get(inventory, today, key, []))
  expect printed(inventory, []).contains("There's no way back in.") == is_locked_out
}

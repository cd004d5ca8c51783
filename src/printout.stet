// A recovery as plain text, to print and keep for the day that nobody can log in.
import time
import unicode
import ./inventory { Inventory }
import ./reach { Way }
import ./reasons { Blocked, Missing }
import ./recovery { Recovery }
import ./register { Register }
import ./words { Key }

// `only_for` is the account that was asked about, if the recovery isn't for all of them.
pub fn text_of(
  register: Register,
  now: Moment,
  lost: [Key],
  only_for: Key?,
  recovery: Recovery,
) -> Text {
  inventory = register.inventory
  labels = labels_of(inventory)
  var text = "Recovery plan for {register.name}\nAs of {time.date(now)}\n"
  if only_for is some(account) {
    text.add("Only for {labels[account]}. Other accounts may be stranded.\n")
  }

  if not lost.is_empty() { text.add("Without {listed(lost.map(key => labels[key]))}\n") }

  text.add("\nSteps\n")
  if recovery.steps.is_empty() {
    has_accounts = not recovery.stranded.is_empty()
    text.add(if has_accounts { "There's no way back in.\n" } else { "No accounts are recorded.\n" })
  }

  var numbers = Map<Key, Int>()
  for at, step in recovery.steps {
    numbers[step.gives] = at + 1
    text.add("{at + 1}. {instruction(inventory, step, labels, numbers)}\n")
    if step.note is some(note) { text.add("   Note: {note}\n") }
  }

  if not recovery.stranded.is_empty() { text.add("\nStranded\n") }
  for stranded in recovery.stranded {
    if stranded.is_lost {
      text.add("- {labels[stranded.account]} is lost.\n")
    } else {
      text.add(explanation(stranded.account, stranded.combinations, labels))
    }
  }

  if not recovery.shut_places.is_empty() { text.add("\nShut\n") }
  for shut in recovery.shut_places { text.add(explanation(shut.place, shut.combinations, labels)) }
  text
}

// Each thing that's used has the number of the step that got it. A place is the last of them.
fn instruction(
  inventory: Inventory,
  step: Way,
  labels: Map<Key, Text>,
  numbers: Map<Key, Int>,
) -> Text {
  name = labels[step.gives]
  needs = step.needs.map(need => "{labels[need]} (step {numbers[need]})")
  used = if inventory.kept_in.has(step.gives) {
    "{listed(needs[..needs.size - 1])}, in {needs[needs.size - 1]}"
  } else {
    listed(needs)
  }

  match inventory.entries[step.gives].kind {
    :person => "Contact {name}."
    :device | :paper_code | :memorized => "Get {name} from {used}."
    :account | :place => "Open {name} with {used}."
  }
}

fn explanation(entry: Key, combinations: [Blocked], labels: Map<Key, Text>) -> Text {
  name = labels[entry]
  if combinations.is_empty() { return "- {name} has no recorded combination.\n" }

  var text = "- {name}\n"
  for blocked in combinations {
    missing = blocked.missing.map(each => "{labels[each.key]} ({describe(each, labels)})")
    text.add("  Combination \"{blocked.combination}\" lacks {listed(missing)}.\n")
  }

  text
}

fn describe(missing: Missing, labels: Map<Key, Text>) -> Text {
  state = match missing.reason {
    :lost | :place_lost => "lost"
    :not_held => "no confirmed holder"
    :holder_lost => "confirmed holder lost"
    :place_shut => "shut"
    :stranded => "stranded"
  }

  if missing.place is some(place) { "{labels[place]} is {state}" } else { state }
}

// What to call each entry. That's its name, and also its key if another has the same name. A name
// with a `[` gets its key too, or it could pass for another entry's name and key.
fn labels_of(inventory: Inventory) -> Map<Key, Text> {
  var counts = Map<Text, Int>()
  for _, entry in inventory.entries { counts.increment(unicode.name_key(entry.name)) }

  Map.of_pairs(inventory.entries.map((key, entry) => {
    needs_key = counts[unicode.name_key(entry.name)] > 1 or entry.name.contains("[")
    (key, if needs_key { "{entry.name} [{key}]" } else { entry.name })
  }))
}

fn listed(names: [Text]) -> Text {
  if names.size <= 1 { return names.join("") }
  names[..names.size - 1].join(", ") + " and " + names[names.size - 1]
}

expect listed(["a"]) == "a" and listed(["a", "b", "c"]) == "a, b and c"

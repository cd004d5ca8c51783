// A recovery as plain text, to print and keep for the day that nobody can log in.
import time
import ./inventory { Inventory }
import ./reach { Way }
import ./recovery { Reason, Recovery, Stranded }
import ./register { Register }
import ./words { Key }

pub fn text_of(register: Register, now: Moment, lost: [Key], recovery: Recovery) -> Text {
  inventory = register.inventory
  var text = "Recovery plan for {register.name}\nAs of {time.date(now)}\n"
  if not lost.is_empty() {
    text.add("Without {listed(lost.map(key => name_of(inventory, key)))}\n")
  }

  text.add("\nSteps\n")
  if recovery.steps.is_empty() { text.add("There's no way back in.\n") }
  var numbers = Map<Key, Int>()
  for at, step in recovery.steps {
    numbers[step.gives] = at + 1
    text.add("{at + 1}. {instruction(inventory, step, numbers)}\n")
    if step.note is some(note) { text.add("   Note: {note}\n") }
  }

  if not recovery.stranded.is_empty() { text.add("\nStranded\n") }
  for stranded in recovery.stranded { text.add(explanation(inventory, stranded)) }
  text
}

// Two things may have one name, so each that's used has the number of the step that got it.
fn instruction(inventory: Inventory, step: Way, numbers: Map<Key, Int>) -> Text {
  entry = inventory.entries[step.gives]
  used = listed(step.needs.map(need => "{name_of(inventory, need)} (step {numbers[need]})"))
  match entry.kind {
    :person => "Contact {entry.name}."
    :device | :paper_code | :memorized => "Get {entry.name} from {used}."
    :account => "Open {entry.name} with {used}."
  }
}

fn explanation(inventory: Inventory, stranded: Stranded) -> Text {
  name = name_of(inventory, stranded.account)
  if stranded.is_lost { return "- {name} is lost.\n" }
  if stranded.combinations.is_empty() { return "- {name} has no recorded combination.\n" }

  var text = "- {name}\n"
  for blocked in stranded.combinations {
    missing =
      blocked.missing.map(each => "{name_of(inventory, each.key)} ({describe(each.reason)})")
    text.add("  Combination \"{blocked.combination}\" lacks {listed(missing)}.\n")
  }

  text
}

table describe(reason: Reason) -> Str {
  :lost     => "lost"
  :not_held => "no confirmed holder"
  :stranded => "stranded"
}

fn name_of(inventory: Inventory, key: Key) -> Text { inventory.entries[key].name }

fn listed(names: [Text]) -> Text {
  if names.size <= 1 { return names.join("") }
  names[..names.size - 1].join(", ") + " and " + names[names.size - 1]
}

expect listed(["a"]) == "a" and listed(["a", "b", "c"]) == "a, b and c"

// Holdings as replies show them, each with its object's name and its status.
import ./inventory { Holding, Inventory, Status }
import ./words { Key, Name }

pub data HoldingView {
  object: Key,
  name: Name,
  person: Key,
  status: Status,
  confirmed_until: Moment?,
}

fn view_of(inventory: Inventory, id: (Key, Key), holding: Holding, now: Moment) -> HoldingView {
  (object, person) = id
  HoldingView {
    object,
    name: inventory.entries[object].name,
    person,
    status: holding.status(now),
    confirmed_until: holding.confirmed_until,
  }
}

pub fn list_all(inventory: Inventory, now: Moment) -> List<HoldingView> {
  claim every view in result {
    inventory.holdings.get((view.object, view.person)) is some(holding)
      and view.status == holding.status(now)
  }

  claim every id, _ in inventory.holdings {
    any view in result { (view.object, view.person) == id }
  }

  inventory.holdings.map((id, holding) => view_of(inventory, id, holding, now))
}

pub spec fn held_by(inventory: Inventory, person: Key) -> [MapEntry<(Key, Key), Holding>] {
  inventory.holdings.entry_list().filter(each => each.key.1 == person)
}

// The views show just this person's holdings, in the order that they were recorded.
pub spec fn are_views_of(
  inventory: Inventory,
  person: Key,
  views: [HoldingView],
  now: Moment,
) -> Bool {
  views.size == held_by(inventory, person).size and every at, held in held_by(inventory, person) {
    inventory.entries.get(held.key.0) is some(entry)
      and views[at] == HoldingView {
        object: held.key.0,
        name: entry.name,
        person,
        status: held.value.status(now),
        confirmed_until: held.value.confirmed_until,
      }
  }
}

pub fn list_for(inventory: Inventory, person: Key, now: Moment) -> List<HoldingView> {
  claim are_views_of(inventory, person, result, now)

  inventory.holdings
    .filter((id, _) => id.1 == person)
    .map((id, holding) => view_of(inventory, id, holding, now))
}

// The people, objects, places and accounts of one organization, and how they depend on each other.
part planning

import error
import time { Date }
import server/store
import ./places { has_no_loop, is_inside }
import ./words { Key, Name, Note }

const max_entries = 500
const max_combinations = 1_000
const max_holdings = 1_000
const max_withdrawals = 100

// `memorized` is something that people know by heart, such as a password.
pub table Kind | is_object: Bool | can_have_place: Bool {
  person       | false           | false
  device       | true            | true
  paper_code   | true            | true
  memorized    | true            | false
  account      | false           | false
  place        | false           | true
}

pub data Entry { kind: Kind, name: Name }

pub type Needs = List<Key> where 1 <= it.size <= 10, "must list 1 to 10 keys"

// Entries that together open an account or a place.
pub data Combination { needs: Needs, note: Note? = none }

// That a person is meant to have an object. It counts only while they've confirmed that they do.
pub data Holding { confirmed_until: Moment? = none }

pub type Status = unconfirmed | confirmed | expired

pub fn Holding.status(self, now: Moment) -> Status {
  claim (result is :confirmed) == (@confirmed_until is some(until) and now < until)

  until = @confirmed_until else return :unconfirmed
  if now < until { :confirmed } else { :expired }
}

// That an entry is to go, as when a person leaves or a device is retired. With a `holder`, it's
// just that this person is to give up this object. A `successor` takes over what's given up.
pub data Withdrawal { entry: Key, holder: Key?, on: Date, successor: Key? = none }

// Who is giving things up. In a withdrawal of an object, a place or an account, it isn't a person.
pub fn Withdrawal.giver(self) -> read Key { @holder else @entry }

pub type Inventory {
  pub readonly entries: Map<Key, Entry> = Map(),
  pub readonly combinations: Map<(Key, Key), Combination> = Map(),  // by what it opens, and its key
  pub readonly holdings: Map<(Key, Key), Holding> = Map(),          // by object and person
  pub readonly withdrawals: Map<Key, Withdrawal> = Map(),
  pub readonly kept_in: Map<Key, Key> = Map(),  // the place that's directly around each thing
}
  // A combination opens an account or a place. It needs only what's recorded, and never a place.
  claim every (opens, _), combination in @combinations {
    (@entries.get(opens)?.kind == :account or @entries.get(opens)?.kind == :place)
      and every need in combination.needs {
        @entries.has(need) and @entries.get(need)?.kind != :place
      }
  }

  // Only a person holds, and only an object is held.
  claim every (object, person), _ in @holdings {
    @entries.get(object)?.kind.is_object == true and @entries.get(person)?.kind == :person
  }

  // A withdrawal doesn't outlast what it's for, so it can't take a later entry with the same key.
  claim every _, withdrawal in @withdrawals {
    @entries.has(withdrawal.entry)
      and if withdrawal.holder is some(person) { @holdings.has((withdrawal.entry, person)) }
  }

  // A successor is a recorded person, who takes over from another.
  claim every _, withdrawal in @withdrawals {
    if withdrawal.successor is some(successor) {
      @entries.get(successor)?.kind == :person
        and @entries.get(withdrawal.giver())?.kind == :person
        and successor != withdrawal.giver()
    }
  }

  // Only a device, a paper code or a place is kept somewhere, and only in a place.
  claim every thing, place in @kept_in {
    @entries.get(thing)?.kind.can_have_place == true and @entries.get(place)?.kind == :place
  }

pub Inventory is store.Row
pub Inventory is Equal

pub fn Inventory.new() -> Inventory { Inventory {} }

pub fn Inventory.kind_of(self, key: Key) -> Kind? { @entries.get(key)?.kind }

// For a reply's field that's named after a kind, and is left out for the others.
pub fn Inventory.key_if(self, key: Key, kind: Kind) -> Key? {
  if @kind_of(key) == kind { key } else { none }
}

pub fn Inventory.accounts(self) -> List<Key> {
  claim every key: Key { result.has(key) == (@entries.get(key)?.kind == :account) }

  @entries.keys().filter(key => @kind_of(key) == :account)
}

// Fails with 404 unless the key is that of an entry of this kind.
pub fn Inventory.check_is(self, key: Key, kind: Kind) {
  if @kind_of(key) != kind {
    fail error.new(404, "There's no such {kind}.", code: "not_found")
  }
}

// Adds an entry, or renames one.
pub fn Inventory.put_entry(edit self, key: Key, entry: Entry) {
  claim succeeds
    == old (if @entries.get(key) is some(was) {
      was.kind == entry.kind
    } else {
      @entries.size < 500
    })

  claim every id: Key {
    @entries.get(id) == if succeeds and id == key { some(entry) } else { (old @entries).get(id) }
  }

  claim identical(@kept_in, old @kept_in)

  match @kind_of(key) {
    some(kind) => if kind != entry.kind {
      fail error.conflict("An entry's kind can't change.", code: "other_kind")
    }
    none => check_room(@entries.size, max_entries)
  }

  @entries[key] = entry
}

// The entry has gone, with all that refers to it and the confirmations of all that was inside it.
// A plan that had it as its successor stays, with none. Everything else is as it was.
pub spec fn Inventory.lacks_just_entry(self, before: Inventory, gone: Key) -> Bool {
  (every key: Key {
    @entries.get(key) == if key == gone { none } else { before.entries.get(key) }
  })
    and (every opens: Key, key: Key {
      was = before.combinations.get((opens, key))
      is_gone = opens == gone or was?.needs.has(gone) == true
      @combinations.get((opens, key)) == if is_gone { none } else { was }
    })
    and (every object: Key, person: Key {
      was = before.holdings.get((object, person))
      @holdings.get((object, person))
        == if object == gone or person == gone or was is none {
          none
        } else if is_inside(before.kept_in, object, gone) {
          some(Holding {})
        } else {
          was
        }
    })
    and (every key: Key {
      was = before.withdrawals.get(key)
      @withdrawals.get(key)
        == if was?.entry == gone or was?.holder == gone {
          none
        } else if was is some(planned) and planned.successor == gone {
          some(Withdrawal { ..planned, successor: none })
        } else {
          was
        }
    })
    and (every thing: Key {
      was = before.kept_in.get(thing)
      @kept_in.get(thing) == if thing == gone or was == gone { none } else { was }
    })
}

// A combination that needs the entry goes whole. Taking out just that need would make the account
// look easier to open than it is. So would keeping the confirmations of what was in a place, since
// nobody has said where that is now.
pub fn Inventory.remove_entry(edit self, key: Key) {
  claim not @entries.has(key)
  claim every id, combination in @combinations { (old @combinations).get(id) == combination }
  claim @lacks_just_entry(old self, key)
  claim if has_no_loop(old @kept_in) { has_no_loop(@kept_in) }

  proof places.nothing_is_inside_an_empty_place(@kept_in, key)
  if @kind_of(key) == :place { @unconfirm_objects(places.contents(@kept_in, key)) }
  @combinations.retain(((opens, _), combination) => opens != key and not combination.needs.has(key))
  prove every _, combination in @combinations {
    every need in combination.needs {
      need != key and @entries.has(need) and @entries.get(need)?.kind != :place
    }
  }

  @withdrawals.retain((_, withdrawal) => withdrawal.entry != key and withdrawal.holder != key)
  for _, edit withdrawal in @withdrawals {
    if withdrawal.successor == key { withdrawal.successor = none }
  }

  @holdings.retain(((object, person), _) => object != key and person != key)
  @kept_in.retain((thing, place) => thing != key and place != key)
  proof places.no_loop_is_made(old @kept_in, @kept_in, key)
  @entries.retain((other, _) => other != key)
  prove every other: Key {
    other == key or @entries.get(other) == (old @entries).get(other)
  }
}

fn Inventory.unconfirm_objects(edit self, objects: Set<Key>) {
  claim every id: (Key, Key) {
    was = (old @holdings).get(id)
    @holdings.get(id) == if was is not none and objects.has(id.0) { some(Holding {}) } else { was }
  }

  ids = @holdings.keys()
  for at, id in ids {
    invariant every other: (Key, Key) {
      is_done = ids[..at].has(other) and objects.has(other.0)
      @holdings.get(other) == if is_done { some(Holding {}) } else { (old @holdings).get(other) }
    }

    if objects.has(id.0) { @holdings[id] = Holding {} }
  }
}

// The thing has this place, or none, and everything else is as it was, including confirmations.
pub spec fn Inventory.moves_just(self, before: Inventory, thing: Key, place: Key?) -> Bool {
  identical(@entries, before.entries)
    and identical(@combinations, before.combinations)
    and identical(@holdings, before.holdings)
    and identical(@withdrawals, before.withdrawals)
    and every key: Key {
      @kept_in.get(key) == if key == thing { place } else { before.kept_in.get(key) }
    }
}

pub fn Inventory.set_place(edit self, thing: Key, place: Key) {
  claim succeeds
    == old (@entries.get(thing)?.kind is some(:device | :paper_code | :place)
      and @entries.get(place)?.kind == :place
      and place != thing
      and not is_inside(@kept_in, place, thing))
  claim if succeeds { @moves_just(old self, thing, place) } else { identical(self, old self) }
  claim if has_no_loop(old @kept_in) { has_no_loop(@kept_in) }

  @check_can_have_place(thing)
  if @kind_of(place) != :place {
    fail error.bad_request("Record that place as an entry first.", code: "unknown_entry")
  }

  if place == thing or places.outermost(@kept_in, place, Set.of([thing])) is not none {
    fail error.conflict("A place can't be inside itself.", code: "inside_itself")
  }

  @kept_in[thing] = place
  proof places.no_loop_is_made(old @kept_in, @kept_in, thing)
}

pub fn Inventory.clear_place(edit self, thing: Key) {
  claim succeeds == old (@entries.get(thing)?.kind is some(:device | :paper_code | :place))
  claim if succeeds { @moves_just(old self, thing, none) } else { identical(self, old self) }
  claim if has_no_loop(old @kept_in) { has_no_loop(@kept_in) }

  @check_can_have_place(thing)
  @kept_in.retain((other, _) => other != thing)
  proof places.no_loop_is_made(old @kept_in, @kept_in, thing)
}

fn Inventory.check_can_have_place(self, key: Key) {
  if @kind_of(key)?.can_have_place != true {
    fail error.new(404, "There's no such device, paper code or place.", code: "not_found")
  }
}

pub fn Inventory.put_combination(edit self, opens: Key, key: Key, combination: Combination) {
  claim succeeds
    == old (@entries.get(opens)?.kind is some(:account | :place)
      and (every need in combination.needs { @entries.has(need) and @entries[need].kind != :place })
      and (@combinations.has((opens, key)) or @combinations.size < 1_000))
  claim if succeeds { @combinations.get((opens, key)) == combination }
  claim every id: (Key, Key) {
    id == (opens, key) or @combinations.get(id) == (old @combinations).get(id)
  }

  if @kind_of(opens) is not some(:account | :place) { fail error.not_found() }
  if not combination.needs.all(need => @entries.has(need)) {
    fail error.bad_request("Record each need as an entry first.", code: "unknown_entry")
  }

  if combination.needs.any(need => @kind_of(need) == :place) {
    fail error.bad_request("A combination can't need a place.", code: "unknown_entry")
  }

  if not @combinations.has((opens, key)) { check_room(@combinations.size, max_combinations) }
  @combinations[(opens, key)] = combination
}

pub fn Inventory.remove_combination(edit self, opens: Key, key: Key) {
  claim succeeds == (old @combinations).has((opens, key))
  claim every id: (Key, Key) {
    @combinations.get(id) == if id == (opens, key) { none } else { (old @combinations).get(id) }
  }

  _ = error.found(@combinations.get((opens, key)))
  @combinations.retain((id, _) => id != (opens, key))
}

// Keeps the confirmation, if they already hold it.
pub fn Inventory.add_holding(edit self, object: Key, person: Key) {
  claim succeeds
    == old (@entries.get(person)?.kind == :person
      and @entries.get(object)?.kind.is_object == true
      and (@holdings.has((object, person)) or @holdings.size < 1_000))
  claim every id: (Key, Key) {
    was = (old @holdings).get(id)
    is_new = succeeds and id == (object, person) and was is none
    @holdings.get(id) == if is_new { some(Holding {}) } else { was }
  }

  @check_is(person, :person)
  if @kind_of(object)?.is_object != true {
    fail error.new(404, "There's no such object.", code: "not_found")
  }

  if @holdings.has((object, person)) { return }
  check_room(@holdings.size, max_holdings)
  @holdings[(object, person)] = Holding {}
}

// Fails with 404 unless the person is recorded as holding the object.
pub fn Inventory.check_holds(self, object: Key, person: Key) {
  _ = error.found(@holdings.get((object, person)))
}

// The holding has gone, with any plan to withdraw it. Everything else is as it was.
pub spec fn Inventory.lacks_just_holding(
  self,
  before: Inventory,
  object: Key,
  person: Key,
) -> Bool {
  identical(@entries, before.entries)
    and identical(@combinations, before.combinations)
    and identical(@kept_in, before.kept_in)
    and (every id: (Key, Key) {
      @holdings.get(id) == if id == (object, person) { none } else { before.holdings.get(id) }
    })
    and (every key: Key {
      was = before.withdrawals.get(key)
      is_gone = was?.entry == object and was?.holder == person
      @withdrawals.get(key) == if is_gone { none } else { was }
    })
}

pub fn Inventory.remove_holding(edit self, object: Key, person: Key) {
  claim @lacks_just_holding(old self, object, person)

  @withdrawals.retain((_, withdrawal) => withdrawal.entry != object or withdrawal.holder != person)
  @holdings.retain((id, _) => id != (object, person))
}

// Nothing has changed, except perhaps this person's confirmations.
pub spec fn Inventory.differs_only_for(self, person: Key, before: Inventory) -> Bool {
  identical(@entries, before.entries)
    and identical(@combinations, before.combinations)
    and identical(@withdrawals, before.withdrawals)
    and identical(@kept_in, before.kept_in)
    and @holdings.keys() == before.holdings.keys()
    and every id: (Key, Key) {
      @holdings.has(id) == before.holdings.has(id)
        and (id.1 == person or @holdings.get(id) == before.holdings.get(id))
    }
}

pub fn Inventory.set_confirmation(edit self, object: Key, person: Key, until: Moment?) {
  claim succeeds == (old @holdings).has((object, person))
  claim if fails error.Error(refusal) { identical(refusal, error.not_found()) }
  claim if succeeds {
    @holdings.get((object, person)) == Holding { confirmed_until: until }
  }

  claim every id: (Key, Key) {
    id == (object, person) or @holdings.get(id) == (old @holdings).get(id)
  }

  claim @differs_only_for(person, old self)

  @check_holds(object, person)
  @holdings[(object, person)] = Holding { confirmed_until: until }
}

pub fn Inventory.unconfirm_all_held_by(edit self, person: Key) {
  claim every (_, holder), holding in @holdings {
    holder != person or holding.confirmed_until is none
  }

  claim @differs_only_for(person, old self)

  ids = @holdings.keys()
  for at, (object, holder) in ids {
    invariant every id in ids[..at] { id.1 != person or @holdings.get(id)?.confirmed_until is none }

    if holder == person { @holdings[(object, holder)] = Holding {} }
  }

  // Without this, the proof takes a long search.
  prove every id, _ in @holdings { ids.has(id) }
}

fn check_room(count: Int, limit: Int) {
  if count >= limit {
    fail error.conflict("A register may have at most {limit} of those.", code: "full")
  }
}

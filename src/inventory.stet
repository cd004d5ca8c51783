// The people, objects and accounts of one organization, and how they depend on each other.
import error
import server/store
import ./words { Key, Name, Note }

const max_entries = 500
const max_combinations = 1_000

// `memorized` is something that people know by heart, such as a password.
pub table Kind | is_object: Bool {
  person       | false
  device       | true
  paper_code   | true
  memorized    | true
  account      | false
}

pub data Entry { kind: Kind, name: Name }

pub type Needs = List<Key> where 1 <= it.size <= 10, "must list 1 to 10 keys"

// Entries that together open an account.
pub data Combination { needs: Needs, note: Note? = none }

pub type Inventory {
  pub readonly entries: Map<Key, Entry> = Map(),
  pub readonly combinations: Map<(Key, Key), Combination> = Map(),  // by account and its own key
}
  // A combination opens an account, and needs only what's recorded.
  claim every (account, _), combination in @combinations {
    @entries.get(account)?.kind == :account
      and every need in combination.needs { @entries.has(need) }
  }

pub Inventory is store.Row
pub Inventory is Equal

pub fn Inventory.new() -> Inventory { Inventory {} }

pub fn Inventory.kind_of(self, key: Key) -> Kind? { @entries.get(key)?.kind }

// Fails with 404 unless the key is that of an entry of this kind.
pub fn Inventory.check_is(self, key: Key, kind: Kind) {
  if @kind_of(key) != kind {
    fail error.new(404, "There's no such {kind}.", code: "not_found")
  }
}

// Adds an entry, or renames one.
pub fn Inventory.put_entry(edit self, key: Key, entry: Entry) {
  match @kind_of(key) {
    some(kind) => if kind != entry.kind {
      fail error.conflict("An entry's kind can't change.", code: "other_kind")
    }
    none => check_room(@entries.size, max_entries)
  }

  @entries[key] = entry
}

// A combination that needs the entry goes whole. Taking out just that need would make the account
// look easier to open than it is.
pub fn Inventory.remove_entry(edit self, key: Key) {
  claim not @entries.has(key)
  claim every id, combination in @combinations { (old @combinations).get(id) == combination }

  @combinations.retain(
    ((account, _), combination) => account != key and not combination.needs.has(key)
  )
  @entries.retain((other, _) => other != key)
}

pub fn Inventory.put_combination(edit self, account: Key, key: Key, combination: Combination) {
  @check_is(account, :account)
  if not combination.needs.all(need => @entries.has(need)) {
    fail error.bad_request("Record each need as an entry first.", code: "unknown_entry")
  }

  if not @combinations.has((account, key)) { check_room(@combinations.size, max_combinations) }
  @combinations[(account, key)] = combination
}

pub fn Inventory.remove_combination(edit self, account: Key, key: Key) {
  _ = error.found(@combinations.get((account, key)))
  @combinations.retain((id, _) => id != (account, key))
}

fn check_room(count: Int, limit: Int) {
  if count >= limit {
    fail error.conflict("A register may have at most {limit} of those.", code: "full")
  }
}

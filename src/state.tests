// These tests break each rule in `State.rules` on purpose. The routes never do, so nothing else
// would notice if a rule were weakened or removed.
import ./inventory { Entry }
import ./register { Founder }
import ./roster { Invitation }

// Returns whether the rules let `member` make this edit, starting from a State in which Ann
// administers the register "0", Bob is its trustee, and Cyd has been invited. Each holds some
// codes.
fn is_allowed(member: Str, make_edit: fn(edit State)) -> Bool {
  var before = State {}
  add_register(edit before, "0", "ann")
  edit_register(edit before, register => {
    for i, person in ["bob", "cyd"] {
      register.inventory.put_entry(person, Entry { kind: :person, name: person })
      register.roster.invite(person, invitation(u8(i)))
    }

    register.roster.accept([0; 32], "bob", Moment.epoch())
    register.inventory.put_entry("codes", Entry { kind: :paper_code, name: "Codes" })
    register.inventory.put_entry("safe", Entry { kind: :place, name: "Safe" })
    for person in ["admin", "bob", "cyd"] { register.inventory.add_holding("codes", person) }
    register.inventory.set_confirmation("codes", "cyd", Moment.epoch() + 1h)
    register.inventory.set_confirmation("codes", "admin", Moment.epoch() + 1h)
  })

  var after = copy before, tx = saved_state.fake_tx(member, Moment.epoch())
  make_edit(edit after)
  saved_state.run_rules(before, after, edit tx)
  tx.broken_rule is none
}

fn add_register(edit state: State, id: Str, member: Str) {
  state.registers.put(
    id,
    Private(id, Register("Food bank", 180, Founder { key: "admin", name: "Admin" }, member)),
  )
}

fn invitation(code: u8) -> Invitation {
  Invitation { code_hash: [code; 32], invited_by: "admin", expires: Moment.epoch() + 1h }
}

fn edit_register(edit state: State, change: fn(edit Register)) {
  var register: Register =
    state.registers.get("0")?.read(private_rows.read_as("0")) else panic("it's missing")
  change(edit register)
  state.registers.put("0", Private("0", register))
}

fn may_edit(member: Str, change: fn(edit Register)) -> Bool {
  is_allowed(member, state => edit_register(edit state, change))
}

test "a trustee or an invited member can change only their own seat" {
  expect may_edit("cyd", register => register.roster.accept([1; 32], "cyd", Moment.epoch()))
  expect may_edit("bob", register => register.roster.remove("bob"))
  expect not may_edit("bob", register => register.roster.accept([1; 32], "cyd", Moment.epoch()))
  expect not may_edit("bob", register => register.roster.set_role("bob", :administrator))
  expect not may_edit("bob", register => register.roster.invite("cyd", invitation(2)))
  expect not may_edit("bob", register => register.roster.remove("cyd"))
  expect not may_edit("cyd", register => register.roster.remove("bob"))
  expect not may_edit("bob", register => register.name = "Mine")
  expect not may_edit("bob", register => register.inventory.remove_entry("cyd"))
}

fn may_confirm(member: Str, person: Key, days: Int) -> Bool {
  may_edit(
    member,
    register => register.inventory.set_confirmation("codes", person, Moment.epoch() + 24h * days),
  )
}

test "a confirmation comes from its holder, and expires on time" {
  expect may_confirm("bob", "bob", 180) and may_confirm("ann", "admin", 180)
  expect not may_confirm("bob", "bob", 181)
  expect not may_confirm("bob", "admin", 180)
  expect not may_confirm("ann", each("bob", "cyd"), 180)
}

test "a trustee can't change who holds what, or retract another's confirmation" {
  expect not may_edit("bob", register => register.inventory.remove_holding("codes", "bob"))
  expect not may_edit("bob", register => register.inventory.unconfirm_all_held_by("cyd"))
}

test "only an administrator says where something is kept" {
  member = each("ann", "bob")
  expect may_edit(member, register => register.inventory.set_place("codes", "safe"))
    == (member == "ann")
}

test "a confirmation ends with the seat that gave it" {
  (retracts, is_refilled) = (each(false, true), each(false, true))
  expect retracts == may_edit("ann", register => {
    register.roster.set_role("bob", :administrator)
    register.roster.remove("admin")
    if retracts { register.inventory.unconfirm_all_held_by("admin") }
    if is_refilled {
      register.roster.invite("admin", Invitation { ..invitation(2), invited_by: "bob" })
      register.roster.accept([2; 32], "dee", Moment.epoch())
    }
  })
}

test "each seat and invitation is for a recorded person" {
  person: Key = each("bob", "cyd")
  expect may_edit("ann", register => register.remove_entry(person))
  expect not may_edit("ann", register => register.inventory.remove_entry(person))
}

test "only its administrators can change a register" {
  expect is_allowed("ann", state => state.registers.remove("0"))
  expect not is_allowed("bob", state => state.registers.remove("0"))
  expect not is_allowed("bob", state => add_register(edit state, "0", "bob"))
  expect not is_allowed("bob", state => add_register(edit state, "1", "ann"))
}

test "a member belongs to at most 20 registers" {
  expect is_allowed("ann", state => for i in 1..20 { add_register(edit state, "{i}", "ann") })
  expect not is_allowed("ann", state => for i in 1..21 { add_register(edit state, "{i}", "ann") })
}

// These tests break each rule in `State.rules` on purpose. The routes never do, so nothing else
// would notice if a rule were weakened or removed.
import ./register { Founder }

// Returns whether the rules let `member` make this edit, starting from a State in which Ann
// administers the register "0".
fn is_allowed(member: Str, make_edit: fn(edit State)) -> Bool {
  var before = State {}
  add_register(edit before, "0", "ann")
  var after = copy before, tx = saved_state.fake_tx(member, Moment.epoch())
  make_edit(edit after)
  saved_state.run_rules(before, after, edit tx)
  tx.broken_rule is none
}

fn add_register(edit state: State, id: Str, member: Str) {
  state.registers.put(
    id,
    Private(id, Register("Food bank", 180, Founder { key: "admin", name: "Admin" }, member)),
  )
}

test "only its administrators can change a register" {
  expect is_allowed("ann", state => state.registers.remove("0"))
  expect not is_allowed("bo", state => state.registers.remove("0"))
  expect not is_allowed("bo", state => add_register(edit state, "0", "bo"))
  expect not is_allowed("bo", state => add_register(edit state, "1", "ann"))
}

test "a member belongs to at most 20 registers" {
  expect is_allowed("ann", state => for i in 1..20 { add_register(edit state, "{i}", "ann") })
  expect not is_allowed("ann", state => for i in 1..21 { add_register(edit state, "{i}", "ann") })
}

fn way(gives: Key, needs: List<Key>) -> Way { Way { gives, needs } }

fn order(ways: [Way], lost: [Key]) -> List<Key> {
  explore(ways, lost).steps.map(step => step.gives)
}

test "two accounts that only unlock each other aren't reached" {
  expect order([way("ann", []), way("email", ["vault"]), way("vault", ["email"])], []) == ["ann"]
}

test "something that needs itself isn't reached" {
  expect order([way("ann", []), way("email", ["ann", "email"])], []) == ["ann"]
}

test "one way into a circle opens all of it, in order" {
  ways = [way("vault", ["email"]), way("email", ["vault"]), way("email", ["ann"]), way("ann", [])]
  expect order(ways, []) == ["ann", "email", "vault"]
  expect order(ways, ["email"]) == ["ann"]
  expect order(ways, ["ann"]).is_empty()
}

test "a way takes all of its needs" {
  ways = [way("ann", []), way("bob", []), way("bank", ["ann", "bob"])]
  expect order(ways, []).has("bank")
  expect not order(ways, [each("ann", "bob")]).has("bank")
}

expect order([], ["ann"]).is_empty()

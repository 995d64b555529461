test "a budget is spent at its last look, and an unlimited one never is" {
  var limited = Budget.of(10), unlimited = Budget.unlimited()
  limited.spend(9)
  expect not limited.is_spent()
  limited.spend(1)
  unlimited.spend(1_000_000_000_000)
  expect limited.is_spent() and not unlimited.is_spent()
}

test "a share is no more than what's left" {
  var whole = Budget.of(10)
  whole.spend(7)
  expect whole.share(2) == Budget.of(2) and whole.share(5) == Budget.of(3)
  expect Budget.unlimited().share(5) == Budget.of(5)
}

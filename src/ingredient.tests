test "an ingredient has an amount, a name and a note" {
  flour = parse("1 1/2 cups plain flour, sifted, twice")
  expect flour.amount?.text() == "1 1/2 cups"
  expect flour.name == "plain flour" and flour.note == "sifted, twice"
  expect parse("salt, to taste")
    == Ingredient { amount: none, further: [], name: "salt", note: "to taste" }
  expect parse("1 can (400 g, drained) beans").name == "(400 g, drained) beans"
}

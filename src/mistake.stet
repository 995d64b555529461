// What can be wrong with a recipe, and how that's said to its author.

pub table Problem | message: Str {
  bad_amount      | "can't read this amount: write it as 2, 0.5, 1 1/2 or 2-3, followed by a space"
  zero_amount     | "an amount has to be more than 0"
  bad_range       | "a range goes from less to more, as in 2-3; one and a half is 1 1/2"
  two_numbers     | "there are two numbers in a row: write a size as in 2 cans (400 g) tomatoes"
  no_name         | "this ingredient has no name"
}

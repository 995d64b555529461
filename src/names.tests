// The shopping list tells foods apart by their singulars, so two that shared one would be added up.
test "each known noun has its own singular and plural" {
  for (one, many) in forms {
    for start in ["", "large ", "Small Red ", "large, ripe ", "large,", "big , "] {
      for name in ["{start}{one}", "{start}{many}"] {
        expect inflected(name, is_plural: false) == "{start}{one}"
        expect inflected(name, is_plural: true) == "{start}{many}"
      }
    }
  }
}

test "a name with an unknown word stays as written" {
  name =
    each("", "molasses", "eggs benedict", "bag carrots", "crème eggs", "raw, big eggs", "eggs,")
  expect inflected(name, is_plural: each(false, true)) == name
}

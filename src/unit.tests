test "there are 14 measures, as README.md lists them" {
  expect Unit.all.count(unit => unit.kind is :measure) == 14
}

test "a container is known whether or not it's a unit" {
  expect starts_with_container("{each("can", "Tins", "jar", "packets", "bag", "pkgs")} of beans")
  expect not starts_with_container(each("canned beans", "cup of beans", "sticks butter"))
}

test "a check fails just when its rule is broken" {
  expect check(true, "hens lay") succeeds
  expect check(false, "hens lay") fails Broken { rule: "hens lay" }
}

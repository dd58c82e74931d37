test "a name is one word that can't be mistaken for anything else" {
  expect is_usable_name(each("Aurora", "Sentinel-2A", "X", "a".repeat(40)))
  expect not is_usable_name(each("", "Sentinel 2A", "25544", "-a", "a.", "Åland", "a".repeat(41)))
  expect not is_usable_name(
    each("Burn", "payload", "NOT", "Tomorrow", "KM", "k", "Kelvin", "T", "Roger", "Cancel", "scrub")
  )
}

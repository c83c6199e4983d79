test "sand is written in cubic meters, to six places" (amount: Sand) {
  var rows = List<u8>()
  add_cubic_meters(edit rows, amount)
  expect rows.utf8_lossy() == "{sand.cubic_meters(amount).to_fixed(6)},"
}

expect cell("Gull Point") == "Gull Point"
expect cell(`Pier, "old"`) == `"Pier, ""old"""`

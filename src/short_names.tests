expect of("Tesco PLC") == "Tesco"
expect of("BP p.l.c.") == "BP"
expect of("HSBC Holdings plc") == "HSBC"
expect of("Merck & Co., Inc.") == "Merck"
expect of("Lloyds Banking Group plc") == "Lloyds Banking"
expect of(" Lloyds  Banking\u{a0}plc ") == "Lloyds Banking"
expect of("Tesla, Inc.") == "Tesla,"
expect of("Bar\u{ad}clays Hold\u{ad}ings PLC \u{feff}") == "Bar\u{ad}clays"

// A letter or a digit has to be left. "&" isn't one, though it's found as the word "and".
expect of("Group plc") == "Group"
expect of("3 Group") == "3"
expect of("& Co Ltd") == "& Co"

test "a name has no short name if nothing can be dropped from its end" {
  name = each("Visa", "Limited", "SA Breweries", "Acme USA", "Acme Co.,Ltd.", "& Co", "-- plc", "&")
  expect of(name) is none
}

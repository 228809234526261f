// Compliance staff enter legal names, such as "Tesco PLC", and analysts write "Tesco".
import unicode
import ./words { has_letter_or_digit, without_joiners }

const endings = [
  "plc", "ltd", "limited", "inc", "corp", "corporation", "co", "&", "llc", "llp", "ag", "sa", "se",
  "nv", "spa", "gmbh", "group", "holding", "holdings",
]

// Returns the name without its endings, or none if none can be dropped.
pub fn of(name: Str) -> Text? {
  parts = unicode.words(name).filter(part => not without_joiners(part).is_empty())
  first_needed = try parts.find_where(part => has_letter_or_digit(part))
  var last = parts.size - 1
  while last > first_needed and is_ending(parts[last]) { last -= 1 }
  if last == parts.size - 1 { none } else { parts[..=last].join(" ") }
}

fn is_ending(part: Str) -> Bool {
  endings.has(without_joiners(part).lower_ascii().replace(".", "").replace(",", ""))
}

// Small types that the rest of the service shares.

const code_characters = ascii_set("abcdefghijklmnopqrstuvwxyz0123456789-")

// Identifies a region or a company, as in "uk" or "acme-mining". Compliance staff choose it.
pub type Code = Text
  where 1 <= it.size <= 64 and it.bytes.all(c => code_characters.has(c)),
    "must be 1 to 64 lower-case letters, digits and hyphens"

pub type Label = Text
  where not it.is_blank() and it.size <= 300, "must be 1 to 300 bytes, and not blank"

pub const max_regions = 250

pub type Regions = List<Code>
  where 1 <= it.size <= max_regions and Set.of(it).size == it.size,
    "must list 1 to 250 regions, each once"

import ./periods { Period }

test "texts that differ only in case and spacing are one disclosure" {
  day = time.date(Moment.epoch())
  texts = ["We own 1.5%.", "Not advice.", " NOT\n advice. ", "We own 15%."]
  rules = texts.map(text => DisclosureRule { text, period: Period { from: day } })
  facts = Facts { day, mentioned: Set(), holdings: Map(), restrictions: [], rules }
  expect facts.findings().verdict("uk") == :cleared(["We own 1.5%.", "Not advice.", "We own 15%."])
}

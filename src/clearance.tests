expect without_repeats(["We own 1.5%.", "Not advice.", " NOT\n advice. ", "We own 15%."])
  == ["We own 1.5%.", "Not advice.", "We own 15%."]

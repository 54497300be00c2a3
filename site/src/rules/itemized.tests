import ./price { Price }

fn shown(count: items.Count, included: Int, price: Price) -> (Text, Text, Tone) {
  found = line_cell(Line { item: :standard(:refrigeration), count, included, price })
  (found.text, found.note, found.tone)
}

expect shown(2, 2, :unlisted) == ("In the package", "", :included)
expect shown(5, 3, :exactly(8_000)) == ("$160", "3 in the package, 2 more × $80", :charged)
expect shown(5, 3, :unlisted) == ("No price", "3 in the package, 2 more", :missing)
expect shown(5, 3, :not_offered) == ("No more offered", "3 in the package, 2 more", :missing)
expect shown(2, 0, :starting_at(8_000)) == ("from $160", "2 × $80", :missing)
expect shown(1, 0, :exactly(0)) == ("No charge", "", :charged)
expect shown(1, 0, :not_offered) == ("Not offered", "", :missing)

fn with_allowance(price: Price) -> (Text, Text, Tone) {
  found = line_cell(Line { item: :standard(:urn), count: 1, included: 0, price, allowance: 20_000 })
  (found.text, found.note, found.tone)
}

expect with_allowance(:exactly(20_001)) == ("$0.01", "$200.01 less the $200 allowance", :charged)

expect with_allowance(:exactly(20_000))
  == ("In the package", "$200 within the $200 allowance", :included)

expect with_allowance(:starting_at(5_000))
  == ("from $0", "from $50 less the $200 allowance", :missing)

expect with_allowance(:unlisted) == ("No price", "with an allowance of $200", :missing)
expect with_allowance(:not_offered) == ("Not offered", "with an allowance of $200", :missing)

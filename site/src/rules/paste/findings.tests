import ../money { Cents }
import ./line_item { phrases }
import ./rows { joining_words }

fn guesses(text: Str) -> List<(Standard?, Price)> {
  read_list(text).filter_map(finding => finding.price().map(price => (finding.item, price)))
}

test "a list in the usual wording" {
  text = """
    GENERAL PRICE LIST, effective January 1, 2027. Call 555-0100.
    Basic Services of Funeral Director and Staff ........ $2,195.00
    Refrigeration of unembalmed remains (per day)\t$ 75
    Transfer of remains within 30 miles . . . . $395.
    Hearse for graveside service $350
    Use of facilities and staff for viewing

    $450.50
    Casket rental $900
    """

  expect guesses(text) == [
    (:basic_services, :exactly(219_500)),
    (:refrigeration, :exactly(7_500)),
    (:transfer, :exactly(39_500)),
    (:hearse, :exactly(35_000)),
    (:viewing, :exactly(45_050)),
    (:rental_casket, :exactly(90_000)),
  ]

  expect read_list(text)[3].line == "Transfer of remains within 30 miles $395."
}

test "a price that could go higher is only a starting price" {
  for price in [
    "$95 to $900",
    "$900–$95",
    "$95-900",
    "from $95",
    "$95+",
    "$95 & up",
    "$95 or more",
    "as low as $95",
    "from: $95",
    "$95/hr",
    "$95 per hour",
    "$95, then $3 a mile",
  ] {
    expect guesses("Urns {price}") == [(:urn, :starting_at(9_500))]
  }
}

test "a package, two prices for one item and an unknown line are left for the family to place" {
  text = "Direct cremation with container $1,500\nUrn $90\nUrn engraving $40\nReturn postage $25"
  expect read_list(text).map(finding => finding.item) == [none, none, none, none]
}

test "any text can be read, and no item is guessed twice" (lines: List<(Text, Standard, Text)>) {
  text = lines.map(((before, item, after)) => "{before} {item.label} $5{after}").join("\n")
  expect repeated_item(read_list(text)) is none
}

test "ordinary wording doesn't make a firm price an open one" {
  expect guesses("Transfer from the place of death $395") == [(:transfer, :exactly(39_500))]
  expect guesses("Viewing, up to 4 hours $450") == [(:viewing, :exactly(45_000))]
  expect guesses("Embalming $750 - not required by law") == [(:embalming, :exactly(75_000))]
  expect guesses("Headstone & upkeep $900") == [(:headstone, :exactly(90_000))]
}

test "a variant of a direct cremation isn't taken for the price of its container" {
  expect read_list("B. With alternative container $1,595").map(finding => finding.item) == [none]
}

test "an amount is found to the cent, and a range is never firm" (first: Cents, second: Cents) {
  expect guesses("Urn ..... {money.dollars(first)}.") == [(:urn, :exactly(first))]
  for sign in ["-", " – ", " to "] {
    range = "{money.dollars(first)}{sign}{money.dollars(second)}"
    expect guesses("Urns {range}") == [(:urn, :starting_at(min(first, second)))]
  }
}

test "a rate, or a price whose wording wraps, isn't taken for a firm price" {
  expect guesses("Obituary $12 per line") == [(:obituary, :starting_at(1_200))]
  expect guesses("Transfer $3/mile") == [(:transfer, :starting_at(300))]
  for text in [
    "Urns starting at\n$95",
    "Urns $95 to\n$900",
    "Urns $95\nand up",
    "Urns $95 and higher",
  ] {
    expect guesses(text) == [(:urn, :starting_at(9_500))]
  }
}

// `#` stands for the amount, and `|` for a place where a PDF might wrap the line.
const open_wordings: List<Text> = [
  "from|#",
  "(from)|#",
  "starting at|#",
  "beginning at|#",
  "as low as|#",
  "at least|#",
  "over|#",
  "about|#",
  "approx.|#",
  "estimated|#",
  "(per line)|#",
  "#|and up",
  "#|and above",
  "#|or|higher",
  "# upwards",
  "# min.",
  "# (minimum)",
  "#|plus tax",
  "#|per|mile",
  "#/mile",
  "# a mile",
  "#|per half day",
  "#|to|$1,000,000",
  "# thru 1,000,000",
  "# ~ 1,000,000",
  "# (varies)",
  "#-up",
  "# - up",
  "# To 1,000,000",
  "# - 1,000,000 per day",
  "#, depending on size",
  "#|per|day",
  "#/day",
  "# a day",
  "(per day)|#",
  "# per copy",
]

const firm_wordings: List<Text> = [
  "|#", "|#.", "# each", "#*",
  "# (not required by law)", "# - see the note", "# Optional",
]

// Puts the wording between two other lines of a list, and returns what's read for it.
fn read_between(wording: Str, cents: Cents, wraps: [Bool], is_capitals: Bool) -> Price {
  var text = "Urns"
  for i, piece in wording.replace("#", money.dollars(cents)).split('|').list() {
    text += (if wraps[i] { "\n" } else { " " }) + piece
  }

  found = guesses("Hearse $350\n{if is_capitals { text.upper_ascii() } else { text }}\nVault $900")
  expect found.map(guess => guess.0) == [:hearse, :urn, :vault]
  expect (found[0].1, found[2].1) == (:exactly(35_000), :exactly(90_000))
  found[1].1
}

test "a price is firm just when its wording is, wherever the line wraps" (
  cents: Cents,
  wraps: [Bool; 2],
) {
  breaks = [false, wraps[0], wraps[1]]
  for wording in open_wordings {
    expect read_between(wording, cents, breaks, false) == :starting_at(cents)
    expect read_between(wording, cents, [false; 3], true) == :starting_at(cents)
  }

  for wording in firm_wordings {
    expect read_between(wording, cents, breaks, false) == :exactly(cents)
  }
}

type Letter = u8 where 'a' <= it <= 'z'

test "wording that nobody thought of never leaves a price firm" (cents: Cents, word: [Letter; 6]) {
  unknown = "{word.map(letter => "{Char(letter)}").join("")}zz"
  for wording in ["#{unknown}", "# {unknown}", "#/{unknown}", "per {unknown} #"] {
    expect read_between(wording, cents, [false], false) == :starting_at(cents)
  }
}

test "a starting price isn't above what its line allows" {
  expect guesses("Death certificates $25 first copy, $5 each additional")
    == [(:certificates, :starting_at(500))]
  for text in ["Urns: bronze $900, wood $95", "Urns $900-95", "Urns 95 - $900"] {
    expect guesses(text) == [(:urn, :starting_at(9_500))]
  }

  expect guesses("Urns up to $900") == [(:urn, :starting_at(0))]
}

test "of a line's choices, in any order, the lowest is where it starts" (
  first: Cents,
  second: Cents,
  others: List<Cents>,
) {
  choices = [first, second] + others
  line = choices.map(cents => "style {money.dollars(cents)}").join(", ")
  expect guesses("Urns: {line}").map(guess => some(guess.1.least())) == [choices.min()]
}

test "a range starts at its lower end, whichever has the $ sign" (signed: Cents, bare: Cents) {
  (one, other) = (money.dollars(signed), money.plain(bare))
  for sign in ["-", " – ", "—", " to ", " To ", " thru "] {
    for range in ["{one}{sign}{other}", "{other}{sign}{one}", "{one}{sign}{other} each"] {
      expect guesses("Urns {range}") == [(:urn, :starting_at(min(signed, bare)))]
    }
  }
}

const ceiling_wordings: List<Text> = [
  "up to", "under", "less than", "no more than", "maximum:", "not to exceed", "below",
]

test "a ceiling says nothing of how low a price goes" (cents: Cents) {
  for words in ceiling_wordings {
    expect guesses("Urns {words} {money.dollars(cents)}") == [(:urn, :starting_at(0))]
  }
}

test "a surcharge or a distance isn't a lower price" (cents: Cents, added: Cents) {
  extra = money.dollars(added)
  for rest in ["plus {extra} for fuel", "+ {extra}", "then {extra} per mile", "- 25 miles"] {
    expect guesses("Hearse {money.dollars(cents)} {rest}") == [(:hearse, :starting_at(cents))]
  }
}

test "a price for several days or copies isn't offered as the price of one" {
  text = """
    Refrigeration (3 days) $225
    Death certificates, 10 copies $220
    Visitation (two days) $900
    Visitation (1 day) $500
    Limousine (7 passengers) $300
    Transfer of remains (within 2 days) $395
    """

  expect guesses(text) == [
    (none, :exactly(22_500)),
    (none, :exactly(22_000)),
    (none, :exactly(90_000)),
    (:viewing, :exactly(50_000)),
    (:limousine, :exactly(30_000)),
    (:transfer, :exactly(39_500)),
  ]
}

test "a line for several doesn't keep its item from a later line" {
  expect guesses("Refrigeration, 3 days $225\nRefrigeration, per day $85")
    == [(none, :exactly(22_500)), (:refrigeration, :exactly(8_500))]
}

const number_names: List<Text> = [
  "one", "two", "three", "four", "five", "six", "seven", "eight", "nine", "ten",
]

// `#` stands for a number, `*` for an item's name and `$` for an amount.
const counted_wordings: List<Text> = [
  "* (# days) $", "*, # cars $", "* $ for # copies", "* - # certificates: $", "#-day * $",
  "* # day $", "* $/# days", "* (up to # days)\n$", "* (# certified copies) from $",
  "* $ (# family cars)", "*, # certified death certificates $", "*, 1-# days $",
  "*, copies (#) $", "*, days x # $",
]

// None of these numbers is of days, cars or copies.
const other_wordings: List<Text> = [
  "* (# passengers) $",
  "*, #-passenger car $",
  "* # hours/day $",
  "* $ per day",
  "* $/day",
  "* $ day",
  "* $ copy",
  "* $-#/day",
  "* (1/2 day) $",
  "* within # miles, per car $",
  "#. Days of * $",
  "#) Days of * $",
  "* (# cards) $",
  "* on weekdays # to 5 $",
  "*, days # hours long $",
]

fn read_filled(wording: Str, name: Str, number: Str, cents: Cents) -> Finding {
  line = wording.replace("$", money.dollars(cents)).replace("#", number).replace("*", name)
  read_list(line).first() else panic("there's no price in {line}")
}

type Number = Int where 1 <= it <= 120

test "a line is left out just when it's for several of an item that's counted" (
  item: Standard,
  number: Number,
  cents: Cents,
  is_spelled: Bool,
  is_capitals: Bool,
) {
  set_time_limit(120s)
  name = phrases(item).cut(',').0
  written = if is_spelled and number <= 10 { number_names[number - 1] } else { "{number}" }
  is_several = number > 1 and item is :refrigeration | :viewing | :limousine | :certificates
  for wording in counted_wordings {
    (text, count) = if is_capitals {
      (wording.upper_ascii(), written.upper_ascii())
    } else {
      (copy wording, copy written)
    }

    found = read_filled(text, name, count, cents)
    expect found.item == if is_several { none } else { item }
    expect (found.doubt == :several) == is_several
  }

  for wording in other_wordings {
    expect read_filled(wording, name, "{number}", cents).item == item
  }
}

fn is_taken_for_several(words: Str) -> Bool {
  read_list("Viewing ({words}) $225")[0].doubt == :several
}

test "every word for a unit can be counted, but some only in the plural" {
  for plural in ["days", "cars", "vehicles", "limousines", "limos", "copies", "certificates"] {
    expect is_taken_for_several("3 {plural}") and is_taken_for_several("{plural} 3")
  }

  for singular in ["day", "car", "copy", "certificate"] {
    expect is_taken_for_several("3 {singular}") and not is_taken_for_several("{singular} 3")
  }

  for singular in ["vehicle", "limousine", "limo"] {
    expect not is_taken_for_several("3 {singular}")
  }
}

test "a count is found only with one of the four common dashes" {
  found = all_dashes.char_list().filter(dash => is_taken_for_several("3{dash}day"))
  expect found == "-‑–—".char_list()
}

test "an hourly rate after a dash, and each kind of ceiling, isn't firm" {
  expect guesses("Viewing—hourly $150") == [(:viewing, :starting_at(15_000))]
  expect guesses("Urns not to exceed $500") == [(:urn, :starting_at(0))]
  expect guesses("Urns below $500") == [(:urn, :starting_at(0))]
}

const all_spaces =
  "\t\u{a0}\u{1680}\u{2000}\u{2001}\u{2002}\u{2003}\u{2004}\u{2005}\u{2006}\u{2007}"
    + "\u{2008}\u{2009}\u{200a}\u{200b}\u{202f}\u{205f}\u{3000}\u{feff}"

const all_dashes = "-‐‑‒–—―−⸺﹘﹣－"

// Each wording on one line, with what it says of an urn whose amount is $95.
fn urn_wordings() -> List<(Text, Price)> {
  all = open_wordings.map(wording => (copy wording, Price.starting_at(9_500)))
    + firm_wordings.map(wording => (copy wording, Price.exactly(9_500)))
    + ceiling_wordings.map(words => ("{words} #", Price.starting_at(0)))
  all.map(
    ((wording, price)) => (wording.trim_prefix("|").replace("|", " ").replace("#", "$95"), price)
  )
}

test "a wording means the same with any kind of space" {
  space = each(all_spaces.char_list())
  for (wording, price) in urn_wordings() {
    expect guesses("Urns {wording}".replace(" ", "{space}")) == [(:urn, price)]
  }
}

test "a wording means the same after any kind of dash, and with any in it" {
  dash = each(all_dashes.char_list())
  for (wording, price) in urn_wordings() {
    expect guesses("Urns{dash}{wording.replace("-", "{dash}")}") == [(:urn, price)]
  }

  for range in ["95{dash}$900", "$900{dash}95", "from{dash}$95", "starting{dash}at $95"] {
    expect guesses("Urns {range}") == [(:urn, :starting_at(9_500))]
    expect guesses("Urns—{range}") == [(:urn, :starting_at(9_500))]
  }
}

test "a small word or the currency before an amount doesn't change what kind of price it is" {
  padding = each("only ", "just ", "US", "USD ", "U.S. ", "only US", "as little as ", "a mere ")
  for (wording, price) in urn_wordings() {
    if not wording.ends_with("$95") { continue }
    expect guesses("Urns {wording.replace("$", "{padding}$")}") == [(:urn, price)]
  }
}

test "words that would open a price before its amount don't leave it firm after it" {
  words = each(ceiling_wordings + ["from", "over", "about", "starting at"])
  expect guesses("Urns $95 ({words})")[0].1 is :starting_at(_)
}

test "a model's number, the hours of a day and a pointer to a note leave a price firm" {
  for wording in ["B-12 - $95", "2–4 – $95", "(see below) $95", "$95 (see below)"] {
    expect guesses("Urn {wording}") == [(:urn, :exactly(9_500))]
  }
}

test "a rate is firm just for an item that the page counts by that unit" {
  (item, unit) = (each(Standard.all), each("day", "car", "vehicle", "copy", "certificate"))
  is_its_own = match item {
    :refrigeration | :viewing => unit == "day"
    :limousine => unit is "car" | "vehicle"
    :certificates => unit is "copy" | "certificate"
    else => false
  }

  price: Price = if is_its_own { :exactly(9_500) } else { :starting_at(9_500) }
  for wording in ["$95 per #", "$95\nper\n#", "$95/#", "$95 a #", "(per #) $95", "(per #)\n$95"] {
    expect guesses("{phrases(item).cut(',').0} {wording.replace("#", unit)}") == [(item, price)]
  }
}

test "a rate for no item yet is firm in any item's unit, and one per limousine never is" {
  for unit in ["day", "car", "vehicle", "copy", "certificate"] {
    expect guesses("Sundries $95 per {unit}") == [(none, :exactly(9_500))]
  }

  for unit in ["limousine", "limo"] {
    expect guesses("Limousine $95 per {unit}") == [(:limousine, :starting_at(9_500))]
  }
}

test "the line below can make a price a starting one" {
  for below in ["AND UP", "(starting price)", "– $12,000"] {
    expect guesses("CASKETS $995\n{below}") == [(:casket, :starting_at(99_500))]
  }

  for below in ["+ mileage", "Plus $3 per mile"] {
    expect guesses("Transfer $395\n{below}") == [(:transfer, :starting_at(39_500))]
  }
}

test "a remark or another item on the line below leaves a price firm" {
  expect guesses("Embalming $795\n(not required by law)") == [(:embalming, :exactly(79_500))]
  expect guesses("Hearse $350\nPermit $35")
    == [(:hearse, :exactly(35_000)), (:permit, :exactly(3_500))]
  for text in [
    "(a) Hearse $350\n(b) Limousine $300",
    "(a) Hearse $350 (local)\n(b) Limousine $300 (local)",
    "- Hearse $350\n- Limousine $300",
    "Hearse $350\nOrdinary limousine $300",
  ] {
    expect guesses(text) == [(:hearse, :exactly(35_000)), (:limousine, :exactly(30_000))]
  }
}

const opening_lines: List<Text> = [
  "(per hour)", "[per hour]", "(Starting price).", "(oak) (and up)", "(oak (red) and up)", "(from)",
  "+ tax", "+$3 a mile", "Per room", "Per-hour", "Plus fuel", "Plus: $3 a mile", "And above",
  "And/or more", "Or higher", "- $1,000,000", "—$1,000,000.", "− 1,000,000", "-- $1,000,000",
]

test "a line that opens the price above does so in any capitals, and past a remark" (cents: Cents) {
  for below in opening_lines {
    for cased in [copy below, below.upper_ascii(), below.lower_ascii()] {
      for between in ["\n", "\r\n\n\u{202f}", "\n(pine)\n"] {
        text = "Hearse $350\nUrns {money.dollars(cents)}{between}{cased}\nVault $900"
        expect guesses(text)
          == [(:hearse, :exactly(35_000)), (:urn, :starting_at(cents)), (:vault, :exactly(90_000))]
      }
    }
  }
}

// Generated text rarely looks like a price list, so these lines are built from its usual parts.
type Part = item(Standard) | amount(Cents) | joining(u8) | opening(u8) | dots | other(Text)

fn as_text(part: Part) -> Text {
  match part {
    :item(item) => item.label
    :amount(cents) => money.dollars(cents)
    :joining(choice) => joining_words[Int(choice) % joining_words.size]
    :opening(choice) => opening_lines[Int(choice) % opening_lines.size]
    :dots => "....."
    :other(text) => text
  }
}

// All but the spaces, and the dots and underlines that lead to a price.
fn ink(text: Str) -> List<Char> {
  text.char_list().filter(char => {
    not char.is_space() and char is not '.' | '…' | '_' | '\u{200b}' | '\u{feff}'
  })
}

test "whatever is pasted, the findings have all of it, in order" (parts: List<(Part, Bool)>) {
  text =
    parts.map(((part, ends_line)) => as_text(part) + if ends_line { "\n" } else { " " }).join("")
  expect ink(read_list(text).map(finding => finding.line).join("")) == ink(text)
}

test "an item doesn't get the price that's above its neighbor" {
  expect guesses("$795\nEmbalming\n$350\nHearse")
    == [(none, :exactly(79_500)), (none, :exactly(35_000))]
  expect guesses("Embalming\n$795\nHearse\n$350")
    == [(:embalming, :exactly(79_500)), (:hearse, :exactly(35_000))]
}

type Layout = beside | below | above | names_first | prices_first

fn laid_out(layout: Layout, names: [Text], amounts: [Text]) -> List<Text> {
  match layout {
    :names_first => return names + amounts
    :prices_first => return amounts + names
    else => {}
  }

  var lines = List<Text>()
  for i, name in names {
    if layout == :beside { lines.push("{name} {amounts[i]}") }
    if layout == :below { lines.extend([name, amounts[i]]) }
    if layout == :above { lines.extend([amounts[i], name]) }
  }

  lines
}

test "however a table is copied, an item gets its own price or none" (
  drawn: List<(Standard, Cents)>,
) {
  listed = Map.of_pairs(drawn)
  names: List<Text> = listed.keys().map(item => phrases(item).cut(',').0)
  for layout in Layout.all {
    is_clear = layout is :beside | :below or (layout == :names_first and listed.size == 1)
    expected =
      listed.map((item, cents) => (if is_clear { some(item) } else { none }, Price.exactly(cents)))
    for (wording, separator) in [("#", "\n"), ("..... #.", "\n\n"), ("\u{a0}#*", "\r\n")] {
      amounts = listed.values().map(cents => wording.replace("#", money.dollars(cents)))
      text = separator + laid_out(layout, names, amounts).join(separator)
      expect guesses(text) == expected
      if not is_clear { expect read_list(text).size == 2 * listed.size }
    }
  }
}

test "an amount that's shown by itself is still opened by a line that it may belong to" {
  amount = each("$95", "US$95")
  for (lines, price) in [
    ("Urns\n$95\n(per hour)", Price.starting_at(9_500)),
    ("Urns\n$95\nand up", :starting_at(9_500)),
    ("Urns\n$95\n– $900", :starting_at(9_500)),
    ("URNS FROM ONLY\n$95", :starting_at(9_500)),
    ("Urns starting at\n$95", :starting_at(9_500)),
    ("Urns up to\n$95", :starting_at(0)),
    ("Viewing (per hour)\n$95\nUrn", :starting_at(9_500)),
    ("Urn\n$95\nViewing (per hour)", :starting_at(9_500)),
    ("Urn\n$95\nViewing", :exactly(9_500)),
  ] {
    text = "$795\nEmbalming\n{lines.replace("$95", amount)}"
    expect guesses(text) == [(none, :exactly(79_500)), (none, price)]
    expect read_list(text).map(finding => finding.line).has(amount)
  }
}

test "a price that's given twice is offered once" {
  expect guesses("Hearse $350\nHearse $350")
    == [(:hearse, :exactly(35_000)), (none, :exactly(35_000))]
}

// There are few items and prices, so that lines often meet.
table Counted | item: Standard | name: Str {
  cooling     | :refrigeration | "Refrigeration"
  visit       | :viewing       | "Visitation"
}

table Quoted | text: Str        | price: Price {
  low        | "$85"            | :exactly(8_500)
  low_again  | "$85.00 per day" | :exactly(8_500)
  high       | "$225"           | :exactly(22_500)
  open       | "from $85"       | :starting_at(8_500)
}

table Scope | words: Str {
  one       | ""
  several   | "(3 days)"
  bundled   | "package"
}

test "in any order, an item is offered just when its lines agree on the price" (
  drawn: List<(Counted, Scope, Quoted)>,
) {
  text =
    drawn.map(((counted, scope, quoted)) => "{counted.name} {scope.words} {quoted.text}").join("\n")
  findings = read_list(text)
  for counted in Counted.all {
    prices =
      Set.of(drawn.filter(line => line.0 == counted and line.1 == :one).map(line => line.2.price))
    offered = findings
      .filter(finding => finding.item == counted.item)
      .filter_map(finding => finding.price())
    expect offered == if prices.size == 1 { prices.keys() } else { [] }
    for i, line in drawn {
      if line.0 != counted { continue }
      expect (findings[i].doubt is not none)
        == (line.1 == :several or (line.1 == :one and prices.size > 1))
    }
  }
}

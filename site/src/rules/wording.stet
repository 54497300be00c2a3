// How the page explains each item.
import ./home { Package, Terms }
import ./items { Item, Standard }
import ./money { dollars }
import ./price { Price }

// Writes "Ash, Elm and Oak".
pub fn listing(names: [Text]) -> Text {
  if names.size < 2 { return names.join("") }
  "{names[..names.size - 1].join(", ")} and {names[names.size - 1]}"
}

pub fn price_text(listed: Price) -> Text {
  match listed {
    :exactly(cents) => dollars(cents)
    :starting_at(cents) => "from {dollars(cents)}"
    :unlisted => "not listed"
    :not_offered => "not offered"
  }
}

pub fn labels(named: [Item]) -> Text {
  claim every item in named { result.contains(item.label()) }

  with_commas(items.in_order(named).map(item => item.label()))
}

pub fn with_commas(names: [Text]) -> Text {
  claim every name in names { result.contains(name) }

  proof joining_keeps_each_name(names)
  names.join(", ")
}

proof fn joining_keeps_each_name(names: [Text]) {
  claim every name in names { names.join(", ").contains(name) }

  if names.size > 1 {
    last = names.size - 1
    joining_keeps_each_name(names[..last])
    prove names.join(", ") == names[..last].join(", ") + ", " + names[last]
  }
}

// Writes "Viewing (2 days)", or just "Urn".
pub fn counted(item: Item, count: Int) -> Text {
  if item.unit() is none { item.label() } else { "{item.label()} ({item.quantity(count)})" }
}

pub fn contents(package: Package) -> Text {
  named = items.in_order(package.named_items())
  if named.is_empty() { return "Nothing is ticked as included." }
  named.map(item => content(package, item)).join(" · ")
}

fn content(package: Package, item: Item) -> Text {
  cents = package.allowance(item) else return counted(item, package.contents[item])
  "{item.label()} ({dollars(cents)} allowance)"
}

pub fn sold_for(terms: Terms) -> Text { "Sold only for {terms.label.lower_ascii()}." }

pub const home_casket_only = "Only with the home’s casket"

// What to look for on a price list, since those have a language of their own.
pub fn listed_as(item: Item) -> Str {
  :standard(standard) = item else return ""
  trade_name(standard)
}

table trade_name(standard: Standard) -> Str {
  :basic_services => "Basic services of funeral director and staff"
  :washing        => "Other preparation of the body"
  :refrigeration  => "Sheltering or holding of remains"
  :viewing        => "Use of facilities and staff for viewing or visitation"
  :ceremony       => "Use of facilities and staff for funeral ceremony"
  :memorial       => "Use of facilities and staff for memorial service"
  :graveside      => "Use of equipment and staff for graveside service"
  :transfer       => "Transfer or removal of remains"
  :hearse         => "Funeral coach"
  :limousine      => "Family car"
  :cremation      => "Crematory fee. “Direct cremation” is a package"
  :container      => "Alternative container"
  :rental_casket  => "Ceremonial casket"
  :vault          => "Outer burial container"
  :stationery     => "Register book, memorial folders"
  :livestream     => "Webcast"
  :certificates   => "Certified copies"
  :officiant      => "Honorarium"
  :grave_opening  => "Interment fee"
  else            => ""
}

pub fn meaning(item: Item) -> Str {
  :standard(standard) = item else return ""
  explanation(standard)
}

table explanation(standard: Standard) -> Str {
  :basic_services => "The home’s charge for planning, paperwork and overheads. You can’t decline it."
  :washing        => "Bathing, dressing, hair and makeup, without embalming."
  :embalming      => "Preserving the body for a few days. The law seldom requires it."
  :refrigeration  => "Keeping the body cool until the funeral. It’s the usual alternative to embalming."
  :viewing        => "Time at the funeral home for people to see the person and say goodbye."
  :ceremony       => "A service with the body present, at the home or a place of worship."
  :memorial       => "A service without the body, which can be weeks later."
  :graveside      => "A short service at the cemetery, with the home’s staff and chairs."
  :transfer       => "Bringing the person from where they died. Nearly every family needs this."
  :hearse         => "The car that carries the casket to the service or the cemetery."
  :limousine      => "A car and driver for the family. You can use your own cars instead."
  :cremation      => "The cremation itself. The ashes come back in a plain box."
  :container      => "A simple cardboard or wooden box to be cremated in. You don’t need a casket."
  :urn            => "A lasting vessel for the ashes. You can bring your own, at no charge."
  :casket         => "The coffin. A home has to accept one that you buy elsewhere, at no charge."
  :rental_casket  => "A casket that’s borrowed for a viewing or a ceremony before a cremation."
  :vault          => "A box around the casket that stops the ground from sinking. Many cemeteries require one."
  :stationery     => "A book for guests to sign, programs and thank-you cards."
  :livestream     => "A video link for people who can’t come."
  :certificates   => "Official copies for banks, insurers and pensions. Families often need five or more."
  :permit         => "The local government’s permission for the burial or cremation."
  :obituary       => "A printed notice. Newspapers usually charge by length."
  :officiant      => "A fee or a gift for the person who leads the service."
  :flowers        => "Arrangements from a florist."
  :plot           => "The grave itself, which is bought from the cemetery."
  :grave_opening  => "The cemetery’s charge for digging the grave and filling it in."
  :headstone      => "The stone or plaque. It can wait for months."
}

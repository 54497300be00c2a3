// How the page explains each item.
import ./home { Terms }
import ./items { Count, Item, Standard }

// Writes "Viewing (2 days)", or just "Urn".
pub fn counted(item: Item, count: Int) -> Text {
  if item.unit() is none { item.label() } else { "{item.label()} ({item.quantity(count)})" }
}

pub fn contents(counts: Map<Item, Count>) -> Text {
  if counts.is_empty() { return "Nothing is ticked as included." }
  items.in_order(counts.keys()).map(item => counted(item, counts[item])).join(" · ")
}

pub fn sold_for(terms: Terms) -> Text { "Sold only for {terms.label.lower_ascii()}." }

// What to look for on a price list, since those have a language of their own.
pub fn listed_as(item: Item) -> Str {
  :standard(standard) = item else return ""
  trade_name(standard)
}

table trade_name(standard: Standard) -> Str {
  :basic_services => "Basic services of funeral director and staff"
  :washing        => "Other preparation of the body"
  :refrigeration  => "Sheltering or holding of remains"
  :viewing        => "Use of facilities and staff for viewing or visitation"
  :ceremony       => "Use of facilities and staff for funeral ceremony"
  :memorial       => "Use of facilities and staff for memorial service"
  :graveside      => "Use of equipment and staff for graveside service"
  :transfer       => "Transfer or removal of remains"
  :hearse         => "Funeral coach"
  :limousine      => "Family car"
  :cremation      => "Crematory fee. “Direct cremation” is a package"
  :container      => "Alternative container"
  :rental_casket  => "Ceremonial casket"
  :vault          => "Outer burial container"
  :stationery     => "Register book, memorial folders"
  :livestream     => "Webcast"
  :certificates   => "Certified copies"
  :officiant      => "Honorarium"
  :grave_opening  => "Interment fee"
  else            => ""
}

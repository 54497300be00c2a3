// How the page explains each item.
import ./items { Item, Standard }

// What to look for on a price list, since those have a language of their own.
pub fn listed_as(item: Item) -> Str {
  :standard(standard) = item else return ""
  trade_name(standard)
}

table trade_name(standard: Standard) -> Str {
  :basic_services => "Basic services of funeral director and staff"
  :washing        => "Other preparation of the body"
  :refrigeration  => "Sheltering or holding of remains"
  :viewing        => "Use of facilities and staff for viewing or visitation"
  :ceremony       => "Use of facilities and staff for funeral ceremony"
  :memorial       => "Use of facilities and staff for memorial service"
  :graveside      => "Use of equipment and staff for graveside service"
  :transfer       => "Transfer or removal of remains"
  :hearse         => "Funeral coach"
  :limousine      => "Family car"
  :cremation      => "Crematory fee. “Direct cremation” is a package"
  :container      => "Alternative container"
  :rental_casket  => "Ceremonial casket"
  :vault          => "Outer burial container"
  :stationery     => "Register book, memorial folders"
  :livestream     => "Webcast"
  :certificates   => "Certified copies"
  :officiant      => "Honorarium"
  :grave_opening  => "Interment fee"
  else            => ""
}

// Guesses which item one line of a pasted list is for.
import ../items { Standard }
import ./scanning { spaced_words }

// A package's price would be badly wrong as the price of an item that it mentions.
const signs_of_a_package: List<Text> = [
  " package",
  " direct cremation",
  " immediate burial",
  " forwarding",
  " receiving",
  " with alternative container",
  " with container",
  " with casket",
]

// The phrase that comes first wins, and of two that start together, the longer.
pub fn item_in(line: Str) -> Standard? {
  words = spaced_words(line)
  if signs_of_a_package.any(sign => words.contains(sign)) { return none }
  var matches = List<(Int, Int, Standard)>()
  for standard in Standard.all {
    for phrase in phrases(standard).split(',') {
      if words.find_bytes(" {phrase.trim()}") is some(at) {
        matches.push((at, -phrase.trim().size, standard))
      }
    }
  }

  matches.min_by(found => (found.0, found.1))?.2
}

pub table phrases(standard: Standard) -> Str {
  :basic_services => "basic service, professional service, services of funeral director"
  :washing        => "other preparation, washing, bathing, dressing"
  :embalming      => "embalm"
  :refrigeration  => "refrigerat, shelter"
  :viewing        => "viewing, visitation"
  :ceremony       => "funeral ceremony, funeral service"
  :memorial       => "memorial service"
  :graveside      => "graveside"
  :transfer       => "transfer, removal"
  :hearse         => "hearse, funeral coach, casket coach"
  :limousine      => "limo, family car"
  :cremation      => "cremation, crematory"
  :container      => "alternative container, cremation container, cremation casket"
  :urn            => "urn, cremation urn"
  :casket         => "casket, coffin"
  :rental_casket  => "rental casket, casket rental, ceremonial casket"
  :vault          => "outer burial, vault, grave liner"
  :stationery     => "register book, guest book, stationery"
  :livestream     => "livestream, live stream, webcast"
  :certificates   => "death certificate, certified cop"
  :permit         => "permit, cremation permit"
  :obituary       => "obituar"
  :officiant      => "clergy, celebrant, honorarium"
  :flowers        => "flowers, casket spray"
  :plot           => "cemetery plot, grave space"
  :grave_opening  => "opening and closing, grave opening"
  :headstone      => "headstone, marker, monument"
}

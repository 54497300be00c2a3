// The words that price lists have for the units that the page multiplies by.
import ../items { Standard }

// A rate such as "$300 per vehicle" is firm for the items whose unit is `rate_for`. Every plural
// makes a count, as in "2 vehicles", but only some singulars do, as in "3-day".
table UnitWord | plural: Str    | rate_for: Str? | singular_counts: Bool {
  day          | "days"         | "day"          | true
  car          | "cars"         | "car"          | true
  vehicle      | "vehicles"     | "car"          | false
  limousine    | "limousines"   | none           | false
  limo         | "limos"        | none           | false
  certificate  | "certificates" | "certificate"  | true
  copy         | "copies"       | "certificate"  | true
}

expect Standard.all.all(item => item.unit is none or not rate_units(item).is_empty())

// The words that can follow "per" in a firm price. A line that has no item yet may have any item's.
pub fn rate_units(item: Standard?) -> List<Str> {
  UnitWord.all
    .filter(word => word.rate_for is not none and (item is none or item?.unit == word.rate_for))
    .map(word => word.name)
}

pub fn is_plural_unit(text: Str) -> Bool { UnitWord.all.any(word => word.plural == text) }

// Whether a number just before this word is a count.
pub fn is_counted_unit(text: Str) -> Bool {
  is_plural_unit(text) or UnitWord.from_name(text)?.singular_counts == true
}

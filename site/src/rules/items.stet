// The things that a funeral can be made of, in plain words. They follow the General Price List
// that funeral homes in the United States have to hand out.
import json { Json }

pub type Count = Int where 1 <= it <= 99, "Enter a number from 1 to 99."

pub table Group | title: Str {
  required      | "Required fees"
  care          | "Care of the person"
  gatherings    | "Gatherings"
  transport     | "Transport"
  resting       | "Burial or cremation"
  extras        | "Other wishes"
  outside       | "Outside costs"
}

// An item that has a unit is priced by that unit, and a family can want several.
pub table Standard | group: Group | label: Str                      | unit: Str? {
  basic_services   | :required    | "Basic services fee"            | none
  washing          | :care        | "Washing and dressing"          | none
  embalming        | :care        | "Embalming"                     | none
  refrigeration    | :care        | "Refrigeration"                 | "day"
  viewing          | :gatherings  | "Viewing"                       | "day"
  ceremony         | :gatherings  | "Funeral ceremony"              | none
  memorial         | :gatherings  | "Memorial service"              | none
  graveside        | :gatherings  | "Graveside service"             | none
  transfer         | :transport   | "Transport to the funeral home" | none
  hearse           | :transport   | "Hearse"                        | none
  limousine        | :transport   | "Limousine"                     | "car"
  cremation        | :resting     | "Cremation"                     | none
  container        | :resting     | "Cremation container"           | none
  urn              | :resting     | "Urn"                           | none
  casket           | :resting     | "Casket"                        | none
  rental_casket    | :resting     | "Rental casket"                 | none
  vault            | :resting     | "Grave liner or vault"          | none
  stationery       | :extras      | "Guest book and cards"          | none
  livestream       | :extras      | "Livestream"                    | none
  certificates     | :outside     | "Death certificates"            | "certificate"
  permit           | :outside     | "Burial or cremation permit"    | none
  obituary         | :outside     | "Newspaper obituary"            | none
  officiant        | :outside     | "Clergy or celebrant"           | none
  flowers          | :outside     | "Flowers"                       | none
  plot             | :outside     | "Cemetery plot"                 | none
  grave_opening    | :outside     | "Opening and closing the grave" | none
  headstone        | :outside     | "Headstone or marker"           | none
}

// Besides the standard items, a home can have fees of its own, and a family wishes of its own.
// Those are known by their names.
pub type Item = standard(Standard) | fee(Text) | own(Text) | own_outside(Text)
pub Item is Json

// The items that come in models, can have an allowance, and can be bought from another seller.
pub table Product | noun: Str {
  casket          | "casket"
  vault           | "vault"
  urn             | "urn"
}

pub table Product.item(self) -> Item {
  :casket => :standard(:casket)
  :vault  => :standard(:vault)
  :urn    => :standard(:urn)
}

pub fn Item.product(self) -> Product? {
  claim every product: Product { (result == product) == (self == product.item()) }

  match self {
    :standard(:casket) => Product.casket
    :standard(:vault) => Product.vault
    :standard(:urn) => Product.urn
    else => none
  }
}

pub const basic_fee = Item.standard(:basic_services)
pub const embalming = Item.standard(:embalming)

pub fn standard_items() -> List<Item> { Standard.all.map(standard => Item.standard(standard)) }

pub fn Item.label(self) -> Text {
  match self {
    :standard(standard) => standard.label
    :fee(name) | :own(name) | :own_outside(name) => name
  }
}

pub fn Item.group(self) -> Group {
  match self {
    :standard(standard) => standard.group
    :fee(_) => :required
    :own(_) => :extras
    :own_outside(_) => :outside
  }
}

pub fn Item.unit(self) -> Str? {
  :standard(standard) = self else return none
  standard.unit
}

// An outside cost is paid to someone other than the funeral home.
pub fn Item.is_outside(self) -> Bool {
  claim result == match self {
    :own_outside(_) => true
    :standard(:certificates | :permit | :obituary | :officiant | :flowers) => true
    :standard(:plot | :grave_opening | :headstone) => true
    else => false
  }

  @group() == :outside
}

// Writes "3 days" or "1 car".
pub fn Item.quantity(self, count: Int) -> Text {
  unit = @unit() else return "{count}"
  count.with_noun(unit, "{unit}s")
}

// Puts items in the order that every list on the page has.
pub fn in_order(items: [Item]) -> List<Item> {
  claim is_permutation(result, items)

  items.sorted_by(item => (Int(item.group()), item.position()))
}

fn Item.position(self) -> Int {
  :standard(standard) = self else return Standard.all.size
  Int(standard)
}

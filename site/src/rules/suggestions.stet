// Help for a family that hasn't arranged a funeral before. Nothing here is added unless they ask.
import ./items { Count, Item, Standard }

pub table StartingPoint  | title: Str               | summary: Str {
  simple_cremation       | "Simple cremation"       | "No service at the funeral home"
  cremation_and_memorial | "Cremation and memorial" | "A service afterward, with an urn"
  simple_burial          | "Simple burial"          | "A service at the graveside"
  full_burial            | "Funeral and burial"     | "A viewing, a ceremony and a burial"
}

pub fn StartingPoint.wishes(self) -> Map<Item, Count> {
  cremation: List<Standard> = [:cremation, :container]
  burial: List<Standard> = [:casket, :hearse, :graveside, :plot, :grave_opening]
  chosen: List<Standard> = match self {
    :simple_cremation => cremation
    :cremation_and_memorial => cremation + [:memorial, :urn]
    :simple_burial => burial
    :full_burial => burial + [:embalming, :washing, :viewing, :ceremony]
  }

  var wishes =
    Map.of(chosen + [:transfer, :permit], standard => (Item.standard(standard), Count(1)))
  wishes[:standard(:certificates)] = 5
  if self != :full_burial { wishes[:standard(:refrigeration)] = 3 }
  wishes
}

pub data Reminder { key item: Standard, reason: Text }

// What these wishes usually need as well. Leaving one out would make every estimate too low.
pub fn reminders(wishes: Map<Item, Count>) -> List<Reminder> {
  if wishes.is_empty() { return [] }
  var found = List<Reminder>()
  if not wants(wishes, [:transfer]) {
    found.push(Reminder {
      item: :transfer,
      reason: "The person has to be brought to the funeral home.",
    })
  }

  if wants(wishes, [:cremation]) and not wants(wishes, [:container, :casket]) {
    found.push(Reminder {
      item: :container,
      reason: "A crematory needs a container, though not a casket.",
    })
  }

  if wants(wishes, [:viewing]) and not wants(wishes, [:embalming, :refrigeration]) {
    found.push(Reminder {
      item: :refrigeration,
      reason: "Before a viewing, homes ask for refrigeration or embalming.",
    })
  }

  if wants(wishes, [:plot]) and not wants(wishes, [:grave_opening]) {
    found.push(Reminder {
      item: :grave_opening,
      reason: "Cemeteries charge for digging a grave, besides the plot.",
    })
  }

  found
}

fn wants(wishes: Map<Item, Count>, any_of: [Standard]) -> Bool {
  any_of.any(standard => wishes.has(:standard(standard)))
}

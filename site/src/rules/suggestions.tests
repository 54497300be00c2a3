import ./helpers { counts }

fn reminded(wanted: [Standard]) -> List<Standard> {
  reminders(counts(wanted.map(standard => (standard, 1)))).map(reminder => reminder.item)
}

expect reminded([]).is_empty()

expect reminded([:cremation, :viewing, :plot])
  == [:transfer, :container, :refrigeration, :grave_opening]

expect reminded([:transfer, :cremation, :casket, :viewing, :embalming]).is_empty()

test "no starting point leaves out something that it needs" (point: StartingPoint) {
  expect reminders(point.wishes()).is_empty()
}

// The names that people give to homes, packages, fees and wishes.
import unicode

// Says why a name can't be used, or returns none if it can.
pub fn name_problem(name: Str, taken: [Text]) -> Text? {
  wanted = unicode.name_key(name)
  if wanted.is_empty() { return "Please give it a name." }
  clash = try taken.first_where(other => unicode.name_key(other) == wanted)
  "“{clash}” is already here. Please use another name."
}

pub fn tidy(name: Str) -> Text { unicode.trim(name) }

expect name_problem("Birch", ["Ash"]) is none
expect name_problem(" ", []) == "Please give it a name."
expect name_problem(" ash ", ["Ash"]) == "“Ash” is already here. Please use another name."

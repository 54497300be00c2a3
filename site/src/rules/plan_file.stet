// A plan as a file, to keep or to send to a relative.
import json { Json }
import ./catalog { Catalog }
import ./home { Home }
import ./items
import ./plan { Plan }

// The one field has no default, so that some other JSON file isn't taken for an empty plan.
data PlanFile { funeral_plan: Plan }
PlanFile is Json { is_saved = true }

pub fn write(plan: Plan) -> Text { json.encode(PlanFile { funeral_plan: plan }) }

pub fn read(text: Str) -> Plan? {
  plan = (try json.try_decode<PlanFile>(text)).funeral_plan
  if is_sound(plan) { plan } else { none }
}

// The page never makes two things that it can't tell apart, but a file may have been edited.
fn is_sound(plan: Plan) -> Bool {
  ids = plan.homes.map(home => home.id)
  choices = items.standard_items() + plan.own_items
  are_distinct(ids)
    and ids.all(id => 0 < id < 1_000_000)
    and are_distinct(choices)
    and plan.own_items.all(item => item is :own(_) | :own_outside(_))
    and plan.wishes.all((item, _) => choices.has(item) and item.group() != :required)
    and plan.homes.all(has_distinct_names)
    and plan.homes.all(home => home.catalogs.all((_, catalog) => has_distinct_models(catalog)))
}

fn has_distinct_names(home: Home) -> Bool {
  are_distinct(home.fees) and are_distinct(home.packages.map(package => package.name))
}

// Nor may a model that's added later get the id of one that's there, or turn out to be picked.
fn has_distinct_models(catalog: Catalog) -> Bool {
  ids = catalog.models.map(model => model.id)
  are_distinct(ids)
    and ids.all(id => id <= catalog.last_id)
    and catalog.picked()?.id == catalog.picked_id
    and are_distinct(catalog.models.map(model => model.name))
}

fn are_distinct<T: Key + Copy>(values: [T]) -> Bool { Set.of(values).size == values.size }

// What to ask a home before relying on its estimate.
import ./catalog { Model }
import ./estimate { Estimate, estimate_for }
import ./home { Entry, Home }
import ./items { Product }
import ./money { dollars }
import ./plan { Plan }
import ./way { Line }
import ./wording

// If there are `models`, the answer is a pick among them, and not a price.
pub data Question { key about: Entry, text: Text, models: List<Model> = [] }

pub fn about_prices(estimate: Estimate) -> List<Question> {
  // There's one question for each gap.
  claim result.map(question => question.about) == estimate.chosen.gaps()

  // One about an item lists the home's models of it, if there are any.
  claim every question in result {
    if question.about is :item(item) { question.models == estimate.home.models(item) }
  }

  var asked = List<Question>()
  if estimate.chosen.package is some(package) and not package.is_firm {
    asked.push(Question { about: :package(package.name), text: ask_for_firm(package.price, "") })
  }

  asked
    + estimate.chosen.open_lines().map(line => about_line(line, estimate.home.models(line.item)))
}

fn about_line(line: Line, models: [Model]) -> Question {
  text = if models.is_empty() { ask(line) } else { ask_about_models(models) }
  Question { about: :item(line.item), text, models }
}

fn ask_about_models(models: [Model]) -> Text {
  priced = wording.listing(models.map(model => "{model.name} at {dollars(model.price)}"))
  "We have yet to pick a model. You list {priced}. Can we see what’s available?"
}

fn ask_for_firm(start: Int, per: Str) -> Text {
  "Prices start at {dollars(start)}. What is the firm price{per} for us?"
}

fn ask(line: Line) -> Text {
  per = if line.item.unit() is some(unit) { " per {unit}" } else { "" }
  question: Text = match line.price {
    :starting_at(cents) => ask_for_firm(cents, per)
    _ if line.item.is_outside() => "What should we expect to pay{per} for this?"
    :not_offered => "You don’t offer this by itself. Can it be arranged, and at what price{per}?"
    else => "What do you charge{per} for this?"
  }

  if line.item.unit() is none { return question }
  beyond = if line.included > 0 { " beyond the package" } else { "" }
  "{question} We’d need {line.item.quantity(line.extra())}{beyond}."
}

// What a price list can't tell you, even if it has every price.
pub fn to_confirm(estimate: Estimate) -> List<Text> {
  claim every product in estimate.pickable() {
    if estimate.chosen.package is some(chosen)
        and chosen.contents.has(product.item())
        and not chosen.allowances.has(product) {
      result.has(ask_which(product, chosen.name))
    }
  }

  var questions = about_included_models(estimate)
  if estimate.chosen.package is some(package) and estimate.chosen.lines.any(is_added_by_home) {
    questions.push(
      "Can we add our other items to the “{package.name}” package at your listed prices?"
    )
  }

  if estimate.chosen.lines.any(line => line.extra() > 0 and line.item.is_outside()) {
    questions.push("Do you add a fee for arranging any of the outside costs?")
  }

  questions.push(
    "Is there anything else we’d have to pay, such as mileage, weekend charges or sales tax?"
  )
  questions
}

// A package that simply includes an item is taken to allow its lowest price. That may be far too
// much, if the family has entered only the model that it wants.
fn about_included_models(estimate: Estimate) -> List<Text> {
  package = estimate.chosen.package else return []
  estimate.pickable()
    .filter(product => package.contents.has(product.item()) and not package.allowances.has(product))
    .map(product => ask_which(product, package.name))
}

fn ask_which(product: Product, package_name: Str) -> Text {
  "Which {product.noun} does the “{package_name}” package include, and what would our pick add?"
}

// A total never rests on a guess at which model a package includes without the home being asked.
pub proof fn an_included_model_is_asked_about(plan: Plan, home: Home, product: Product) {
  require plan.wishes.has(product.item()) and not plan.other_sellers.has(product)
  require not home.models(product.item()).is_empty()

  spec estimate = estimate_for(plan, home)
  claim if estimate.chosen.package is some(package)
      and package.contents.has(product.item())
      and not package.allowances.has(product) {
    to_confirm(estimate).has(ask_which(product, package.name))
  }

  prove estimate.separately.line(product.item()) is some(line) and line.source != :other_seller
  prove estimate.pickable().has(product)
}

fn is_added_by_home(line: Line) -> Bool {
  line.extra() > 0
    and line.allowance is none
    and line.item.group() != :required
    and not line.is_paid_outside()
}

// The same questions, ready to paste into an email.
pub fn as_message(estimate: Estimate) -> Text {
  asked = about_prices(estimate).map(question => "{question.about.label()}: {question.text}")
  var message = "Hello,\n\nWe have a few questions about your price list.\n\n"
  for i, question in asked + to_confirm(estimate) { message.add("{i + 1}. {question}\n") }
  message + "\nThank you."
}

import icons { Icon }
import widgets/toasts
import ../parts/keep_typing { KeepTyping }
import ../parts/undo { offer_undo }
import ../rules/estimate { Estimate }
import ../rules/home { Home }
import ../rules/items { Product }
import ../rules/plan { Place, uses_outside_cost }
import ../rules/price { Price, read_price }
import ../rules/questions { Question }
import ../rules/wording
import ../store
import ./picks

// The questions for one home, with a place for each answer.
pub view QuestionsPanel(estimate: Estimate) {
  <div class="panel questions" tabindex="-1">
    <div class="row">
      <h3>{estimate.home.name}</h3>
      <span class="muted">{estimate.home.phone}</span>
      <button
        class="ghost small end"
        aria-label="Copy for an email to {estimate.home.name}"
        on.click={copy_message(questions.as_message(estimate))}
      >
        <Icon name={icons.mail}/>"Copy for an email"
      </button>
    </div>
    <ul>
      for question in questions.about_prices(estimate) {
        <li>
          if question.about is :item(item)
              and item.product() is some(product)
              and not question.models.is_empty() {
            <ModelQuestion home={estimate.home} product={product} question={question}/>
          } else {
            <PriceQuestion home={estimate.home} question={question}/>
          }
        </li>
      }
      for text in questions.to_confirm(estimate) { <li class="muted">{text}</li> }
    </ul>
  </div>
}

view ModelQuestion(home: Home, product: Product, question: Question) {
  <form class="models">
    <p><strong>"{question.about.label()}: "</strong>{question.text}</p>
    for model in question.models {
      <button
        type="button"
        class="pick"
        aria-label="Pick {model.name}: {question.about.label()} at {home.name}"
        on.click={picks.record_pick(home.id, product, model.id)}
      >
        "Pick {model.name}"
      </button>
    }
  </form>
}

view PriceQuestion(home: Home, question: Question) {
  var typed = ""
  var problem: Text? = none
  live subject = "{question.about.label()} at {home.name}"
  live typed_price = read_price(@typed) else Price.unlisted
  live this_list = Place.list(home.id, question.about)

  fn save(place: Place, price: Price) {
    if not place.takes(price) {
      @problem = if price == :not_offered and place is :all_homes(_) {
        "“Not offered” can only be saved for this home."
      } else {
        "Write the price like 395, or 0 if it’s free."
      }

      return
    }

    @typed = ""
    @problem = none
    record_answer(question.about.label(), place, price)
  }

  <form on.submit={save(@this_list, @typed_price)}>
    <KeepTyping is_unsaved={not @typed.is_blank()}/>
    <p><strong>"{question.about.label()}: "</strong>{question.text}</p>
    <span class="input">
      <span class="muted">"$"</span>
      <input
        inputmode="decimal"
        autocomplete="off"
        aria-label="Price of {@subject}"
        value={edit @typed}
      />
    </span>
    <button aria-label="Save {@subject}">"Save"</button>
    if @this_list.takes(:not_offered) {
      <button
        type="button"
        aria-label="Not offered: {@subject}"
        on.click={save(@this_list, :not_offered)}
      >
        "Not offered"
      </button>
    }
    if question.about is :item(item) and uses_outside_cost(home, item) {
      <button
        type="button"
        aria-label="Save for all homes: {@subject}"
        on.click={save(:all_homes(item), @typed_price)}
      >
        "Save for all homes"
      </button>
      <small class="muted">
        "This is an outside cost. If you save it for all homes, it counts at each that has no "
        "amount of its own."
      </small>
    }
    if @problem is some(problem) { <small class="danger" role="alert">{problem}</small> }
  </form>
}

// An answered question goes away, so the notice repeats the answer and offers to take it back.
action record_answer(label: Text, place: Place, price: Price) {
  overlap if running

  earlier = store.current.price_in(place) else return
  store.change(plan => plan.enter(place, price))
  reach = if place is :all_homes(_) { " for all homes" } else { "" }
  if await offer_undo("{label}: {wording.price_text(price)}{reach}") {
    store.change(plan => plan.take_back(place, price, earlier))
  }
}

action copy_message(message: Text) {
  skip if running

  if await Clipboard.write(message) {
    toasts.show("The questions are copied.", kind: :success)
  } else {
    toasts.show("This browser wouldn’t copy them.", kind: :error)
  }
}

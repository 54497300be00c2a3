import icons { Icon }
import widgets/toasts
import ../parts/keep_typing { KeepTyping }
import ../rules/estimate { Estimate }
import ../rules/home { Home }
import ../rules/items { Item }
import ../rules/plan { uses_outside_cost }
import ../rules/price { Price, read_price }
import ../rules/questions { Question }
import ../rules/wording
import ../store

// The questions for one home, with a place for each answer.
pub view QuestionsPanel(estimate: Estimate) {
  <div class="panel questions" tabindex="-1">
    <div class="row">
      <h3>{estimate.home.name}</h3>
      <span class="muted">{estimate.home.phone}</span>
      <button
        class="ghost small end"
        aria-label="Copy for an email to {estimate.home.name}"
        on.click={copy_message(questions.as_message(estimate))}
      >
        <Icon name={icons.mail}/>"Copy for an email"
      </button>
    </div>
    <ul>
      for question in questions.about_prices(estimate) {
        <li><PriceQuestion home={estimate.home} question={question}/></li>
      }
      for text in questions.to_confirm(estimate) { <li class="muted">{text}</li> }
    </ul>
  </div>
}

view PriceQuestion(home: Home, question: Question) {
  var typed = ""
  var is_unread = false
  live subject = "{question.item.label()} at {home.name}"

  fn save() {
    price = read_price(@typed) else Price.unlisted
    @is_unread = price == :unlisted
    if @is_unread { return }
    @typed = ""
    record_answer(home, question.item, price)
  }

  <form on.submit={save()}>
    <KeepTyping is_unsaved={not @typed.is_blank()}/>
    <p><strong>"{question.item.label()}: "</strong>{question.text}</p>
    <span class="input">
      <span class="muted">"$"</span>
      <input
        inputmode="decimal"
        autocomplete="off"
        aria-label="Price of {@subject}"
        value={edit @typed}
      />
    </span>
    <button aria-label="Save {@subject}">"Save"</button>
    if @is_unread {
      <small class="danger" role="alert">"Write the price like 395, or 0 if it’s free."</small>
    }
    if uses_outside_cost(home, question.item) {
      <small class="muted">
        "This is an outside cost, so an amount counts at the other homes too."
      </small>
    }
  </form>
}

// An answered question goes away, so the notice repeats the answer and offers to take it back.
action record_answer(home: Home, item: Item, price: Price) {
  overlap if running

  was_example = copy store.is_example
  figure = store.current.outside_cost(item)
  store.change(plan => plan.set_price_at(home, item, price))
  answer = wording.price_text(price)
  if not await toasts.show_with_button("{item.label()}: {answer}", "Undo") { return }

  // By now the family may have left the example.
  if store.is_example == was_example {
    store.change(plan => plan.take_back_answer(home, item, price, figure))
  }
}

action copy_message(message: Text) {
  skip if running

  if await Clipboard.write(message) {
    toasts.show("The questions are copied.", kind: :success)
  } else {
    toasts.show("This browser wouldn’t copy them.", kind: :error)
  }
}

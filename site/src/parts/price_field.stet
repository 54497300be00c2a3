import ../rules/money
import ../rules/price { Price, read_price }
import ./keep_typing { KeepTyping }

// A field for one price. Beside it, a select shows how the entry was understood, and can change
// that. `blank` is what it calls a price that hasn't been entered.
pub view PriceField(
  label: Str,
  price: Price,
  blank: Str,
  can_be_refused: Bool = true,
  on.change: Price,
  ...input,
) {
  var unread: Text? = none
  var is_typing = false
  live shown = if price.amount() is some(cents) { money.plain(cents) } else { "" }

  fn enter(typed: Str) {
    understood = read_price(typed)
    is_allowed = can_be_refused or understood != :not_offered
    entered = (if is_allowed { understood } else { none }) else {
      @unread = typed
      return
    }

    @unread = none

    // Correcting the figure of a starting price mustn't turn it into a firm one.
    match (price, entered) {
      (:starting_at(_), :exactly(cents)) => on.change(:starting_at(cents))
      else => on.change(entered)
    }
  }

  fn choose(kind: Kind) {
    @unread = none
    on.change(with_kind(price, kind))
  }

  <div class="price-field">
    <KeepTyping is_unsaved={@is_typing or @unread is not none}/>
    <span
      class="input"
      on.input={@is_typing = true}
      on.change={@is_typing = false}
      on.focusout={@is_typing = false}
    >
      <span class="muted">"$"</span>
      <input
        class="amount"
        inputmode="decimal"
        autocomplete="off"
        aria-label={label}
        aria-invalid={@unread is not none}
        value={@unread else @shown}
        on.change={enter(value)}
        ...
      />
    </span>
    <select
      class="kind-{kind_of(price).name}"
      aria-label="Kind of price: {label}"
      value={kind_of(price)}
      on.change={choose(value)}
    >
      if price.amount() is none {
        <option value="unlisted">{blank}</option>
        if can_be_refused {
          <option value="not_offered">"Not offered"</option>
        }
      } else {
        <option value="firm">"Firm price"</option>
        <option value="starting">"Starting price"</option>
      }
    </select>
    if @unread is not none {
      <small class="danger" role="alert">
        "Write it like 395 or 995-4,500. "
        if @shown.is_empty() { "Nothing is saved yet." } else { "It’s still ${@shown}." }
      </small>
    }
  </div>
}

type Kind = firm | starting | unlisted | not_offered

fn kind_of(price: Price) -> Kind {
  match price {
    :exactly(_) => :firm
    :starting_at(_) => :starting
    :unlisted => :unlisted
    :not_offered => :not_offered
  }
}

fn with_kind(price: Price, kind: Kind) -> Price {
  match kind {
    :firm => :exactly(price.least())
    :starting => :starting_at(price.least())
    :unlisted => :unlisted
    :not_offered => :not_offered
  }
}

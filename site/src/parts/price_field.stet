import ../rules/price { Price, PriceKind, read_price }
import ./amount_field { AmountField }

// A field for one price. Beside it, a select shows how the entry was understood, and can change
// that. `blank` is what it calls a price that hasn't been entered.
pub view PriceField(
  label: Str,
  price: Price,
  blank: Str,
  can_be_not_offered: Bool = true,
  on.change: Price,
  ...input,
) {
  var unread: Text? = none

  fn enter(entered: Price) {
    // Correcting the figure of a starting price mustn't turn it into a firm one.
    match (price, entered) {
      (:starting_at(_), :exactly(cents)) => on.change(:starting_at(cents))
      else => on.change(entered)
    }
  }

  fn choose(kind: PriceKind) {
    @unread = none
    on.change(price.with_kind(kind))
  }

  <div class="price-field">
    <AmountField
      label={label}
      saved={price.amount()}
      understand={if can_be_not_offered { read_price } else { read_offered }}
      advice="Write it like 395 or 995-4,500."
      unread={edit @unread}
      on.change={enter(value)}
      ...
    >
      <select
        class="kind-{price.kind().name}"
        aria-label="Kind of price: {label}"
        value={price.kind()}
        on.change={choose(value)}
      >
        if price.amount() is none {
          <option value="unlisted">{blank}</option>
          if can_be_not_offered {
            <option value="not_offered">"Not offered"</option>
          }
        } else {
          <option value="firm">"Firm price"</option>
          <option value="starting">"Starting price"</option>
        }
      </select>
    </AmountField>
  </div>
}

fn read_offered(typed: Str) -> Price? {
  price = try read_price(typed)
  if price == :not_offered { none } else { price }
}

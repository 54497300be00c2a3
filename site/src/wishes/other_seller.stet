import ../parts/keep_typing { KeepTyping }
import ../rules/items { Product }
import ../rules/money
import ../rules/price { read_firm }
import ../store

// A field for another seller's firm price. While it's blank, the product comes from the home.
pub view OtherSeller(product: Product) {
  var unread: Text? = none
  var is_typing = false
  live price = store.current.other_sellers.get(product)
  live shown = if @price is some(cents) { money.plain(cents) } else { "" }

  fn enter(typed: Str) {
    firm = read_firm(typed)
    if firm is none and not typed.is_blank() {
      @unread = typed
      return
    }

    @unread = none
    store.set_other_seller(product, firm)
  }

  <div class="other-seller">
    <KeepTyping is_unsaved={@is_typing or @unread is not none}/>
    <span class="muted">"Another seller’s price"</span>
    <span
      class="input"
      on.input={@is_typing = true}
      on.change={@is_typing = false}
      on.focusout={@is_typing = false}
    >
      <span class="muted">"$"</span>
      <input
        inputmode="decimal"
        autocomplete="off"
        aria-label="Another seller’s price: {product.item().label()}"
        aria-invalid={@unread is not none}
        value={@unread else @shown}
        on.change={enter(value)}
      />
    </span>
    if @unread is not none {
      <small class="danger" role="alert">
        "Write one firm price, like 1,100, or leave it blank. "
        if @shown.is_empty() { "Nothing is saved yet." } else { "It’s still ${@shown}." }
      </small>
    } else if @price is none {
      <small class="muted">"Leave it blank to buy the {product.noun} from the home."</small>
    } else {
      <small class="muted">"This counts at every home, in place of its own prices."</small>
    }
  </div>
}

import ../parts/amount_field { AmountField }
import ../rules/items { Product }
import ../rules/price { Price, read_firm }
import ../store

// A field for another seller's firm price. While it's blank, the product comes from the home.
pub view OtherSeller(product: Product) {
  var unread: Text? = none
  live price = store.current.other_sellers.get(product)

  <div class="other-seller">
    <span class="muted">"Another seller’s price"</span>
    <AmountField
      label="Another seller’s price: {product.item().label()}"
      saved={@price}
      understand={read_firm_or_blank}
      advice="Write one firm price, like 1,100, or leave it blank."
      unread={edit @unread}
      on.change={store.set_other_seller(product, value.amount())}
    >
      if @unread is none {
        <small class="muted">
          if @price is none {
            "Leave it blank to buy the {product.noun} from the home."
          } else {
            "This counts at every home, in place of its own prices."
          }
        </small>
      }
    </AmountField>
  </div>
}

fn read_firm_or_blank(typed: Str) -> Price? {
  if typed.is_blank() { Price.unlisted } else { Price.exactly(try read_firm(typed)) }
}

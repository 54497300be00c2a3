import widgets/dialog
import ../parts/count_field { CountField }
import ../parts/price_field { PriceField }
import ../rules/items { Count, Item }
import ../rules/wording
import ../store
import ./other_seller { OtherSeller }

// One item to tick, with what it means, and then how many are wanted and what it costs outside.
pub view Wish(item: Item) {
  live count = store.current.wishes.get(item)

  <div class="wish" class.wanted={@count is not none}>
    <label>
      <input
        type="checkbox"
        aria-label={item.label()}
        checked={@count is not none}
        on.change={store.set_wish(item, if checked { 1 } else { none })}
      />
      <span>
        <strong>{item.label()}</strong>
        <span class="meaning">{wording.meaning(item)}</span>
      </span>
    </label>
    if item is not :standard(_) {
      <button class="link" aria-label="Remove {item.label()}" on.click={remove(item)}>
        "Remove"
      </button>
    }
    if @count is some(count) { <Details item={item} count={count}/> }
  </div>
}

view Details(item: Item, count: Count) {
  <div class="details">
    <CountField item={item} count={count} on.change={store.set_wish(item, value)}/>
    if item.is_outside() {
      if item.unit() is not none { <span class="muted">"at"</span> }
      <PriceField
        label="Cost of {item.label()}"
        price={store.current.outside_cost(item)}
        blank="Not known yet"
        can_be_not_offered={false}
        on.change={store.set_outside_cost(item, value)}
      />
    }
    if item.product() is some(product) { <OtherSeller product={product}/> }
  </div>
}

action remove(item: Item) {
  skip if running

  title = "Remove {item.label()}?"
  detail = "Any prices that you’ve entered for it will be erased."
  if await dialog.confirm(title, detail: detail, accept: "Remove", is_destructive: true) {
    store.change(plan => plan.remove_own_item(item))
  }
}

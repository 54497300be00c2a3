import ../parts/price_field { PriceField }
import ../rules/home { Home }
import ../rules/items { Group, Item }
import ../rules/price { Price }
import ../rules/wording
import ../store

// What a home charges for each item by itself.
pub view ItemPrices(home: Home) {
  live listable = store.current.items_at(home)

  <div class="stack groups">
    for group in Group.all {
      <section class="panel">
        <h3>{group.title}</h3>
        if group == :outside {
          <p class="muted">
            "Fill these in only if this home has its own price. Otherwise you’ll enter each one "
            "once, with your wishes."
          </p>
        }
        for item in @listable if item.group() == group key item {
          <ItemPrice home_id={home.id} item={item} price={home.listed(item)}/>
        }
      </section>
    }
  </div>
}

view ItemPrice(home_id: Int, item: Item, price: Price) {
  <div class="item">
    <div>
      {item.label()}
      if item.unit() is some(unit) { <span class="muted">", per {unit}"</span> }
      <small class="muted">{wording.listed_as(item)}</small>
    </div>
    <PriceField
      label={item.label()}
      price={price}
      blank="Not listed"
      on.change={store.set_price(home_id, item, value)}
    />
  </div>
}

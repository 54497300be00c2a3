import widgets/dialog
import ../parts/name_form { NameForm }
import ../parts/price_field { PriceField }
import ../rules/home { Home }
import ../rules/items { Group, Item }
import ../rules/price { Price }
import ../rules/wording
import ../store

// What a home charges for each item by itself.
pub view ItemPrices(home: Home) {
  live listable = store.current.items_at(home)

  <div class="stack groups">
    for group in Group.all {
      <section class="panel">
        <h3>{group.title}</h3>
        if group == :outside {
          <p class="muted">
            "Fill these in only if this home has its own price. Otherwise you’ll enter each one "
            "once, with your wishes."
          </p>
        }
        for item in @listable if item.group() == group key item {
          <ItemPrice home_id={home.id} item={item} price={home.listed(item)}/>
        }
        if group == :required {
          <NameForm
            label="Another fee that everyone has to pay here"
            example="Such as a paperwork fee"
            button="Add fee"
            taken={@listable.map(item => item.label())}
            on.add={store.change_home(home.id, it => it.add_fee(value))}
          />
        }
      </section>
    }
  </div>
}

view ItemPrice(home_id: Int, item: Item, price: Price) {
  <div class="item">
    <div>
      {item.label()}
      if item.unit() is some(unit) { <span class="muted">", per {unit}"</span> }
      if item is :fee(name) {
        <button class="link" aria-label="Remove {name}" on.click={remove_fee(home_id, name)}>
          "Remove"
        </button>
      }
      <small class="muted">{wording.listed_as(item)}</small>
    </div>
    <PriceField
      label={item.label()}
      price={price}
      blank="Not listed"
      on.change={store.set_price(home_id, item, value)}
    />
  </div>
}

action remove_fee(home_id: Int, name: Text) {
  skip if running

  if await dialog.confirm("Remove {name}?", accept: "Remove", is_destructive: true) {
    store.change_home(home_id, home => home.forget(:fee(name)))
  }
}

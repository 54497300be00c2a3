import widgets/dialog
import ../parts/name_form { NameForm }
import ../parts/price_field { PriceField }
import ../rules/estimate { estimate_for }
import ../rules/home { Home }
import ../rules/items { Group, Item }
import ../rules/price { Price }
import ../rules/wording
import ../store
import ./models { Models }

// What a home charges for each item by itself.
pub view ItemPrices(home: Home) {
  live listable = store.current.items_at(home)
  live gaps = estimate_for(store.current, home).chosen.gaps()

  <div class="stack">
    for group in Group.all {
      <section class="panel">
        <h3>{group.title}</h3>
        if group == :outside {
          <p class="muted">
            "Fill these in only if this home has its own price. Otherwise you’ll enter each one "
            "once, with your wishes."
          </p>
        }
        for position, item in @listable if item.group() == group key item {
          <ItemPrice
            home_id={home.id}
            item={item}
            price={home.listed(item)}
            position={position}
            is_gap={@gaps.has(:item(item))}
            has_models={not home.models(item).is_empty()}
          >
            if item == items.embalming { <RequiredForViewing home={home}/> }
          </ItemPrice>
          if item.product() is some(product) { <Models home={home} product={product}/> }
        }
        if group == :required {
          <NameForm
            label="Another fee that everyone has to pay here"
            example="Such as a paperwork fee"
            button="Add fee"
            taken={@listable.map(item => item.label())}
            on.add={store.change_home(home.id, it => it.add_fee(value))}
          />
        }
      </section>
    }
  </div>
}

// Enter goes on to the next price, so that a list can be copied in without the mouse.
view ItemPrice(
  home_id: Int,
  item: Item,
  price: Price,
  position: Int,
  is_gap: Bool,
  has_models: Bool,
  children: view(),
) {
  <div class="item" class.gap={is_gap}>
    <div>
      <span class="label">{item.label()}</span>
      if item.unit() is some(unit) { <span class="muted">", per {unit}"</span> }
      if is_gap {
        <span class="badge warning">
          if has_models { "Pick one on Compare" } else { "Price needed" }
        </span>
      }
      if item is :fee(name) {
        <button class="link" aria-label="Remove {name}" on.click={remove_fee(home_id, name)}>
          "Remove"
        </button>
      }
      <small class="muted">{wording.listed_as(item)}</small>
      children()
    </div>
    <PriceField
      label={item.label()}
      price={price}
      blank="Not listed"
      id="price-{position}"
      on.keydown.enter={Window.focus("price-{position + 1}")}
      on.change={store.set_price(home_id, item, value)}
    />
  </div>
}

view RequiredForViewing(home: Home) {
  <label class="requirement">
    <input
      type="checkbox"
      checked={home.viewing_needs_embalming}
      on.change={store.change_home(home.id, it => it.viewing_needs_embalming = checked)}
    />
    "Required for a viewing"
  </label>
}

action remove_fee(home_id: Int, name: Text) {
  skip if running

  if await dialog.confirm("Remove {name}?", accept: "Remove", is_destructive: true) {
    store.change_home(home_id, home => home.forget(:fee(name)))
  }
}

import ../parts/undo { offer_undo }
import ../rules/estimate { Estimate }
import ../rules/home { Home }
import ../rules/items { Product }
import ../rules/money { dollars }
import ../store

// Where the family picks a model at each home that has some. It draws nothing if none has.
pub view Picks(estimates: [Estimate]) {
  live with_models = estimates.filter(estimate => not estimate.pickable().is_empty())

  if not @with_models.is_empty() {
    <section>
      <h2>"Pick your models"</h2>
      <p class="muted">"Until you pick one, an item counts from its lowest price at that home."</p>
      <div class="per-home">
        for estimate in @with_models key estimate.home.id {
          <div class="panel picks">
            <h3>{estimate.home.name}</h3>
            for product in estimate.pickable() { <Pick home={estimate.home} product={product}/> }
          </div>
        }
      </div>
    </section>
  }
}

view Pick(home: Home, product: Product) {
  live item = product.item()

  <label>
    {@item.label()}
    <select
      aria-label="Model of {product.noun} at {home.name}"
      value={home.picked(@item)?.id}
      on.change={record_pick(home.id, product, value)}
    >
      <option value="">"Not picked yet"</option>
      for model in home.models(@item) {
        <option value="{model.id}">"{model.name}, {dollars(model.price)}"</option>
      }
    </select>
  </label>
}

// With none for `id`, this clears the pick.
pub action record_pick(home_id: Int, product: Product, id: Int?) {
  overlap if running

  home = copy store.current.home(home_id) else return
  earlier = home.picked(product.item())?.id
  name = home.models(product.item()).first_where(model => model.id == id)?.name else "no pick"
  store.change_catalog(home_id, product, catalog => catalog.pick(id))
  if await offer_undo("{product.item().label()} at {home.name}: {name}") {
    store.change_catalog(home_id, product, catalog => catalog.take_back(id, earlier))
  }
}

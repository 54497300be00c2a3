import icons { Icon }
import widgets/dialog
import ../rules/catalog { Model }
import ../rules/home { Home }
import ../rules/items { Product }
import ../rules/money { dollars }
import ../store
import ./model_dialog { ModelDialog }

// A home's models of one product, which go below that item on its list.
pub view Models(home: Home, product: Product) {
  var is_adding = false

  <div class="models">
    for model in home.models(product.item()) {
      <ModelRow home={home} product={product} model={model}/>
    }
    <button class="link add" on.click={@is_adding = true}>
      <Icon name={icons.plus}/>"Add a model of {product.noun}"
    </button>
  </div>
  if @is_adding {
    <ModelDialog
      key="new"
      home={home}
      product={product}
      model={none}
      on.close={@is_adding = false}
    />
  }
}

view ModelRow(home: Home, product: Product, model: Model) {
  var is_editing = false
  live subject = "the {product.noun} {model.name}"

  <div class="model">
    <span class="name">{model.name}</span>
    <span class="price">{dollars(model.price)}</span>
    <button class="link" aria-label="Change {@subject}" on.click={@is_editing = true}>
      "Change"
    </button>
    <button class="link" aria-label="Remove {@subject}" on.click={remove(home.id, product, model)}>
      "Remove"
    </button>
  </div>
  if @is_editing {
    <ModelDialog
      key={model.id}
      home={home}
      product={product}
      model={model}
      on.close={@is_editing = false}
    />
  }
}

action remove(home_id: Int, product: Product, model: Model) {
  skip if running

  if await dialog.confirm("Remove {model.name}?", accept: "Remove", is_destructive: true) {
    store.change_catalog(home_id, product, catalog => catalog.remove_model(model.id))
  }
}

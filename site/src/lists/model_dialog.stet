import widgets/dialog
import ../parts/keep_typing { KeepTyping }
import ../rules/catalog { Model }
import ../rules/home { Home }
import ../rules/items { Product }
import ../rules/money
import ../rules/names
import ../rules/price { read_firm }
import ../store

// Adds a model to a home's list, or changes `model`.
pub view ModelDialog(home: Home, product: Product, model: read Model?, on.close) {
  var name: Text = model?.name else ""
  var price: Text = if model is some(known) { money.plain(known.price) } else { "" }
  var problem: Text? = none
  live title = "{if model is none { "Add a" } else { "Change this" }} model of {product.noun}"

  fn save() {
    corrected = model?.id
    others = home.models(product.item()).filter(other => other.id != corrected)
    @problem = names.name_problem(@name, others.map(other => other.name))
    if @problem is not none { return }
    cents = read_firm(@price) else {
      @problem = "Please give the model one firm price, like 1,800."
      return
    }

    new_name = names.tidy(@name)
    store.change_catalog(home.id, product, it => it.save_model(corrected, new_name, cents))

    // Saving reads the newest list, where another tab may have just used the name.
    saved = store.current.home(home.id)?.models(product.item()) else []
    if saved.any(it => it.name == new_name and it.price == cents) {
      on.close()
    } else {
      @problem = names.name_problem(@name, [new_name])
    }
  }

  <dialog.Dialog aria-label={@title} on.close={on.close()}>
    <KeepTyping is_unsaved={true}/>
    <form on.submit={save()}>
      <h2>{@title}</h2>
      <label>"Name" <input autofocus maxlength="60" value={edit @name}/></label>
      <label>"Price in dollars" <input inputmode="decimal" value={edit @price}/></label>
      if @problem is some(problem) { <p class="danger" role="alert">{problem}</p> }
      <footer>
        <button type="button" on.click={on.close()}>"Cancel"</button>
        <button class="primary">"Save"</button>
      </footer>
    </form>
  </dialog.Dialog>
}

import widgets/dialog
import ../parts/count_field { CountField }
import ../parts/keep_typing { KeepTyping }
import ../rules/home { Home, Package, Terms }
import ../rules/items { Count, Group, Item, Product }
import ../rules/money
import ../rules/names
import ../rules/package_draft { draft_of, new_draft }
import ../rules/wording
import ../store

// Adds a package to a home, or changes `package`. A stray click outside doesn't close it, since it
// takes a while to fill in.
pub view PackageDialog(home: Home, package: read Package?, on.close) {
  var draft = if package is some(known) { draft_of(known) } else { new_draft() }
  var problem: Text? = none
  live title = if package is none { "Add a package" } else { "Change this package" }

  fn save() {
    @draft.note_range()
    replaced: Text? = package?.name
    taken = home.packages.map(other => other.name).filter(other => other != replaced)
    entered = @draft.to_package(taken) catch e {
      @problem = e.text
      return
    }

    if store.save_package(home.id, entered, replaced) {
      on.close()
    } else {
      @problem = names.name_problem(@draft.name, [entered.name])
    }
  }

  <dialog.AlertDialog class="large" aria-label={@title} on.close={on.close()}>
    <KeepTyping is_unsaved={true}/>
    <form on.submit={save()}>
      <h2>{@title}</h2>
      <div class="facts">
        <label>"Name" <input autofocus maxlength="60" value={edit @draft.name}/></label>
        <label>
          "Price in dollars"
          <input inputmode="decimal" value={edit @draft.price} on.change={@draft.note_range()}/>
        </label>
        <label>
          "Kind of price"
          <select value={edit @draft.kind}>
            <option value="firm">"Firm price"</option>
            <option value="starting">"Starting price"</option>
          </select>
        </label>
        <label>
          "Sold for"
          <select value={edit @draft.terms}>
            if package is none { <option value="">"Choose one"</option> }
            for choice in Terms.all { <option value={choice.name}>{choice.label}</option> }
          </select>
        </label>
      </div>
      <label>
        <input type="checkbox" checked={edit @draft.needs_home_casket}/>
        {wording.home_casket_only}
      </label>
      <p class="muted hint">
        "Tick all that the price list says is included. For “a casket up to $1,500”, tick it and "
        "enter the allowance."
      </p>
      <Contents home={home} contents={edit @draft.ticked} allowances={edit @draft.allowances}/>
      <footer>
        if @problem is some(problem) { <p class="danger" role="alert">{problem}</p> }
        <button type="button" on.click={on.close()}>"Cancel"</button>
        <button class="primary">"Save"</button>
      </footer>
    </form>
  </dialog.AlertDialog>
}

view Contents(home: Home, edit contents: Map<Item, Count>, edit allowances: Map<Product, Text>) {
  live listable = store.current.items_at(home)

  <div class="contents">
    for group in Group.all {
      <fieldset>
        <legend>{group.title}</legend>
        for item in @listable if item.group() == group key item {
          <div class="choice">
            <label>
              <input
                type="checkbox"
                checked={@contents.has(item)}
                on.change={if checked { @contents[item] = 1 } else { @contents.swap_remove(item) }}
              />
              {item.label()}
            </label>
            if @contents.get(item) is some(count) {
              <CountField item={item} count={count} on.change={@contents[item] = value}/>
              if item.product() is some(product) {
                <Allowance home={home} product={product} typed={edit @allowances[product]}/>
              }
            }
          </div>
        }
      </fieldset>
    }
  </div>
}

view Allowance(home: Home, product: Product, edit typed: Text) {
  <div class="allowance">
    <span class="muted">"Allowance, if any"</span>
    <span class="input">
      <span class="muted">"$"</span>
      <input
        inputmode="decimal"
        autocomplete="off"
        aria-label="Allowance: {product.item().label()}"
        value={edit @typed}
      />
    </span>
    if @typed.is_blank() and home.lowest_price(product.item()) is some(lowest) {
      <small class="muted">
        "This home has models, so simply including the {product.noun} allows the lowest price, "
        "{money.dollars(lowest)}."
      </small>
    }
  </div>
}

import widgets/dialog
import ../parts/count_field { CountField }
import ../parts/keep_typing { KeepTyping }
import ../rules/home { Home, Package, Terms }
import ../rules/items { Count, Group, Item, Product }
import ../rules/money { Cents }
import ../rules/names
import ../rules/price { read_firm, read_price }
import ../rules/wording
import ../store

type Kind = firm | starting

// Adds a package to a home, or changes `package`. A stray click outside doesn't close it, since it
// takes a while to fill in.
pub view PackageDialog(home: Home, package: read Package?, on.close) {
  var name: Text = package?.name else ""
  var price: Text = if package is some(known) { money.plain(known.price) } else { "" }
  var kind: Kind = if package?.is_firm == false { :starting } else { :firm }
  var terms: Terms? = package?.terms
  var needs_home_casket = package?.needs_home_casket == true
  var ticked = first_ticks(package)
  var typed_allowances = Map.of(Product.all, product => (product, allowance_text(package, product)))
  var problem: Text? = none
  live title = if package is none { "Add a package" } else { "Change this package" }

  // Shows how a range was understood. Only the select makes a starting price firm again.
  fn note_range() {
    if read_price(@price) is some(:starting_at(cents)) {
      @price = money.plain(cents)
      @kind = :starting
    }
  }

  fn save() {
    note_range()
    replaced: Text? = package?.name
    taken = home.packages.map(other => other.name).filter(other => other != replaced)
    @problem = names.name_problem(@name, taken)
    if @problem is not none { return }
    cents = read_price(@price)?.amount() else {
      @problem = "Please give the package a price, like 3,495 or 1,495-2,100."
      return
    }

    sold_for = @terms else {
      @problem = "Please choose what the package is sold for."
      return
    }

    var contents = @ticked, allowances = Map<Product, Cents>()
    for product, typed in @typed_allowances {
      if typed.is_blank() or not contents.has(product.item()) { continue }
      allowances[product] = read_firm(typed) else {
        @problem = "Please give the {product.noun} allowance as one amount, like 1,500."
        return
      }

      contents.swap_remove(product.item())
    }

    entered = Package {
      name: names.tidy(@name),
      price: cents,
      contents,
      terms: sold_for,
      is_firm: @kind == :firm,
      allowances,
      needs_home_casket: @needs_home_casket,
    }

    store.change_home(home.id, it => it.save_package(entered, replaced))

    // Saving reads the newest list, where another tab may have just used the name.
    if store.current.home(home.id)?.packages.has(entered) == false {
      @problem = names.name_problem(@name, [entered.name])
    } else {
      on.close()
    }
  }

  <dialog.AlertDialog class="large" aria-label={@title} on.close={on.close()}>
    <KeepTyping is_unsaved={true}/>
    <form on.submit={save()}>
      <h2>{@title}</h2>
      <div class="facts">
        <label>"Name" <input autofocus maxlength="60" value={edit @name}/></label>
        <label>
          "Price in dollars"
          <input inputmode="decimal" value={edit @price} on.change={note_range()}/>
        </label>
        <label>
          "Kind of price"
          <select value={edit @kind}>
            <option value="firm">"Firm price"</option>
            <option value="starting">"Starting price"</option>
          </select>
        </label>
        <label>
          "Sold for"
          <select value={edit @terms}>
            if package is none { <option value="">"Choose one"</option> }
            for choice in Terms.all { <option value={choice.name}>{choice.label}</option> }
          </select>
        </label>
      </div>
      <label>
        <input type="checkbox" checked={edit @needs_home_casket}/>
        {wording.home_casket_only}
      </label>
      <p class="muted hint">
        "Tick all that the price list says is included. For “a casket up to $1,500”, tick it and "
        "enter the allowance."
      </p>
      <Contents home={home} contents={edit @ticked} allowances={edit @typed_allowances}/>
      <footer>
        if @problem is some(problem) { <p class="danger" role="alert">{problem}</p> }
        <button type="button" on.click={on.close()}>"Cancel"</button>
        <button class="primary">"Save"</button>
      </footer>
    </form>
  </dialog.AlertDialog>
}

// Nearly every package has the basic fee in it, and forgetting that would charge it twice.
fn first_ticks(package: read Package?) -> Map<Item, Count> {
  known = package else return Map.of_pairs([(items.basic_fee, Count(1))])
  Map.of(known.named_items(), item => (item, known.contents.get(item) else 1))
}

fn allowance_text(package: read Package?, product: Product) -> Text {
  money.plain(package?.allowances.get(product) else return "")
}

view Contents(home: Home, edit contents: Map<Item, Count>, edit allowances: Map<Product, Text>) {
  live listable = store.current.items_at(home)

  <div class="contents">
    for group in Group.all {
      <fieldset>
        <legend>{group.title}</legend>
        for item in @listable if item.group() == group key item {
          <div class="choice">
            <label>
              <input
                type="checkbox"
                checked={@contents.has(item)}
                on.change={if checked { @contents[item] = 1 } else { @contents.swap_remove(item) }}
              />
              {item.label()}
            </label>
            if @contents.get(item) is some(count) {
              <CountField item={item} count={count} on.change={@contents[item] = value}/>
              if item.product() is some(product) {
                <Allowance home={home} product={product} typed={edit @allowances[product]}/>
              }
            }
          </div>
        }
      </fieldset>
    }
  </div>
}

view Allowance(home: Home, product: Product, edit typed: Text) {
  <div class="allowance">
    <span class="muted">"Allowance, if any"</span>
    <span class="input">
      <span class="muted">"$"</span>
      <input
        inputmode="decimal"
        autocomplete="off"
        aria-label="Allowance: {product.item().label()}"
        value={edit @typed}
      />
    </span>
    if @typed.is_blank() and home.lowest_price(product.item()) is some(lowest) {
      <small class="muted">
        "This home has models, so simply including the {product.noun} allows the lowest price, "
        "{money.dollars(lowest)}."
      </small>
    }
  </div>
}

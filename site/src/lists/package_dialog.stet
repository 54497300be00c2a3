import widgets/dialog
import ../parts/count_field { CountField }
import ../parts/keep_typing { KeepTyping }
import ../rules/home { Home, Package, Terms }
import ../rules/items { Count, Group, Item }
import ../rules/money
import ../rules/names
import ../rules/price { read_price }
import ../store

type Kind = firm | starting

// Adds a package to a home, or changes `package`. A stray click outside doesn't close it, since it
// takes a while to fill in.
pub view PackageDialog(home: Home, package: read Package?, on.close) {
  var name: Text = package?.name else ""
  var price: Text = if package is some(known) { money.plain(known.price) } else { "" }
  var kind: Kind = if package?.is_firm == false { :starting } else { :firm }
  var terms: Terms = package?.terms else :any_funeral

  // Nearly every package has the basic fee in it, and forgetting that would charge it twice.
  var contents: Map<Item, Count> =
    package?.contents else Map.of_pairs([(items.basic_fee, Count(1))])
  var problem: Text? = none
  live title = if package is none { "Add a package" } else { "Change this package" }

  // Shows how a range was understood. Only the select makes a starting price firm again.
  fn note_range() {
    if read_price(@price) is some(:starting_at(cents)) {
      @price = money.plain(cents)
      @kind = :starting
    }
  }

  fn save() {
    note_range()
    replaced: Text? = package?.name
    taken = home.packages.map(other => other.name).filter(other => other != replaced)
    @problem = names.name_problem(@name, taken)
    if @problem is not none { return }
    cents = read_price(@price)?.amount() else {
      @problem = "Please give the package a price, like 3,495 or 1,495-2,100."
      return
    }

    entered = Package {
      name: names.tidy(@name),
      price: cents,
      contents: @contents,
      terms: @terms,
      is_firm: @kind == :firm,
    }

    store.change_home(home.id, it => it.save_package(entered, replaced))

    // Saving reads the newest list, where another tab may have just used the name.
    if store.current.home(home.id)?.packages.has(entered) == false {
      @problem = names.name_problem(@name, [entered.name])
    } else {
      on.close()
    }
  }

  <dialog.AlertDialog class="large" aria-label={@title} on.close={on.close()}>
    <KeepTyping is_unsaved={true}/>
    <form on.submit={save()}>
      <h2>{@title}</h2>
      <div class="facts">
        <label>"Name" <input autofocus maxlength="60" value={edit @name}/></label>
        <label>
          "Price in dollars"
          <input inputmode="decimal" value={edit @price} on.change={note_range()}/>
        </label>
        <label>
          "Kind of price"
          <select value={edit @kind}>
            <option value="firm">"Firm price"</option>
            <option value="starting">"Starting price"</option>
          </select>
        </label>
        <label>
          "Sold for"
          <select value={edit @terms}>
            for choice in Terms.all { <option value={choice.name}>{choice.label}</option> }
          </select>
        </label>
      </div>
      <p class="muted">"Tick all that the price list says is included."</p>
      <Contents listable={store.current.items_at(home)} contents={edit @contents}/>
      <footer>
        if @problem is some(problem) { <p class="danger" role="alert">{problem}</p> }
        <button type="button" on.click={on.close()}>"Cancel"</button>
        <button class="primary">"Save"</button>
      </footer>
    </form>
  </dialog.AlertDialog>
}

view Contents(listable: [Item], edit contents: Map<Item, Count>) {
  <div class="contents">
    for group in Group.all {
      <fieldset>
        <legend>{group.title}</legend>
        for item in listable if item.group() == group key item {
          <div class="choice">
            <label>
              <input
                type="checkbox"
                checked={@contents.has(item)}
                on.change={if checked { @contents[item] = 1 } else { @contents.swap_remove(item) }}
              />
              {item.label()}
            </label>
            if @contents.get(item) is some(count) {
              <CountField item={item} count={count} on.change={@contents[item] = value}/>
            }
          </div>
        }
      </fieldset>
    }
  </div>
}

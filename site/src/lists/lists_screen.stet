// The first step, where the family copies in each home's price list.
import icons { Icon }
import widgets/dialog
import widgets/tabs
import ../parts/keep_typing { may_leave }
import ../rules/home { Home }
import ../store
import ./home_dialog { HomeDialog }
import ./item_prices { ItemPrices }
import ./packages { Packages }
import ./paste_dialog { PasteDialog }

var selected_id = 0

pub view ListsScreen() {
  var is_adding = false
  live homes = store.current.homes
  live selected: Home? = store.current.home(@selected_id) else @homes.first()

  action select(id: Int) {
    skip if running

    if id == @selected?.id or await may_leave() { @selected_id = id }
  }

  // A new home's list takes the place of the one that's open.
  action add_home() {
    skip if running

    if await may_leave() { @is_adding = true }
  }

  <header>
    <hgroup>
      <h1>"The price lists"</h1>
      <p>
        "Copy in what each list says, and leave blank what it doesn’t. A blank is never counted as free."
      </p>
    </hgroup>
    <button class.primary={@homes.is_empty()} on.click={add_home()}>
      <Icon name={icons.plus}/>"Add a funeral home"
    </button>
  </header>
  if @selected is some(home) {
    <tabs.Tabs
      id="homes"
      aria-label="Funeral homes"
      items={@homes.map(it => it.id)}
      selected={home.id}
      on.select={select(value)}
    >
      view label(id) { {store.current.home(id)?.name else ""} }
    </tabs.Tabs>
    <tabs.Panel id="homes"><PriceList key={home.id} home={home}/></tabs.Panel>
  } else {
    <div class="empty">
      <Icon name={icons.scroll_text}/>
      <h2>"No price lists yet"</h2>
      <p>
        "Ask each home for its “General Price List”. In the United States, a funeral home has to "
        "give you one when you ask in person, and has to tell you its prices over the phone."
      </p>
    </div>
  }
  if @is_adding {
    <HomeDialog
      key="new"
      home={none}
      on.added={@selected_id = value}
      on.close={@is_adding = false}
    />
  }
}

view PriceList(home: Home) {
  var is_renaming = false
  var is_pasting = false

  <div class="row heading">
    <h2>{home.name}</h2>
    <span class="muted">{home.phone}</span>
    <button class="end" on.click={@is_pasting = true}>
      <Icon name={icons.clipboard_paste}/>"Paste its price list"
    </button>
    <button class="ghost" on.click={@is_renaming = true}>
      <Icon name={icons.pencil}/>"Name and phone"
    </button>
    <button class="ghost" on.click={remove_home(home.id, home.name)}>
      <Icon name={icons.trash_2}/>"Remove this home"
    </button>
  </div>
  <div class="with-aside"><ItemPrices home={home}/><Packages home={home}/></div>
  if @is_pasting {
    <PasteDialog home={home} on.close={@is_pasting = false}/>
  }
  if @is_renaming {
    <HomeDialog home={home} on.close={@is_renaming = false}/>
  }
}

action remove_home(id: Int, name: Text) {
  skip if running

  detail = "Its prices, models and packages will be erased."
  if await dialog.confirm(
    "Remove {name}?",
    detail: detail,
    accept: "Remove",
    is_destructive: true,
  ) {
    store.change(plan => plan.remove_home(id))
  }
}

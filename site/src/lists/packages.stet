import icons { Icon }
import widgets/dialog
import ../rules/home { Home, Package }
import ../rules/wording
import ../store
import ./package_dialog { PackageDialog }

pub view Packages(home: Home) {
  var is_adding = false

  <section class="panel">
    <h3>"Packages"</h3>
    if home.packages.is_empty() {
      <p class="muted">
        "Add each bundle that has one price, such as “Direct cremation” or “Traditional funeral”."
      </p>
    }
    for package in home.packages { <PackageCard home={home} package={package}/> }
    <button on.click={@is_adding = true}><Icon name={icons.plus}/>"Add a package"</button>
  </section>
  if @is_adding {
    <PackageDialog key="new" home={home} package={none} on.close={@is_adding = false}/>
  }
}

view PackageCard(home: Home, package: Package) {
  var is_editing = false

  <article class="package">
    <h4>
      <span>{package.name}</span> <span class="price">{wording.price_text(package.listed())}</span>
    </h4>
    <p class="muted">{wording.contents(package)}</p>
    if package.terms != :any_funeral { <p class="muted">{wording.sold_for(package.terms)}</p> }
    if package.needs_home_casket { <p class="muted">"{wording.home_casket_only}."</p> }
    <div class="row">
      <button class="link" aria-label="Change {package.name}" on.click={@is_editing = true}>
        "Change"
      </button>
      <button
        class="link"
        aria-label="Remove {package.name}"
        on.click={remove(home.id, package.name)}
      >
        "Remove"
      </button>
    </div>
  </article>
  if @is_editing {
    <PackageDialog key={package.name} home={home} package={package} on.close={@is_editing = false}/>
  }
}

action remove(home_id: Int, name: Text) {
  skip if running

  if await dialog.confirm("Remove {name}?", accept: "Remove", is_destructive: true) {
    store.change_home(home_id, home => home.remove_package(name))
  }
}

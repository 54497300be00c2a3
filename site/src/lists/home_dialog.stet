import widgets/dialog
import ../parts/keep_typing { KeepTyping }
import ../rules/home { Home }
import ../rules/names
import ../store

// Adds a home, or changes the name and phone number of `home`.
pub view HomeDialog(home: read Home?, on.close, on.added: Int) {
  var name: Text = home?.name else ""
  var phone: Text = home?.phone else ""
  var problem: Text? = none
  live title = if home is none { "Add a funeral home" } else { "Name and phone" }

  fn save() {
    others = store.current.homes.filter(other => other.id != home?.id)
    @problem = names.name_problem(@name, others.map(other => other.name))
    if @problem is not none { return }

    (new_name, new_phone) = (names.tidy(@name), names.tidy(@phone))
    if home is some(known) {
      store.change_home(known.id, it => (it.name, it.phone) = (new_name, new_phone))
    } else {
      on.added(store.add_home(new_name, new_phone))
    }

    on.close()
  }

  <dialog.Dialog aria-label={@title} on.close={on.close()}>
    <KeepTyping is_unsaved={true}/>
    <form on.submit={save()}>
      <h2>{@title}</h2>
      <label>"Name" <input autofocus maxlength="60" value={edit @name}/></label>
      <label>"Phone (optional)" <input type="tel" maxlength="30" value={edit @phone}/></label>
      if @problem is some(problem) { <p class="danger" role="alert">{problem}</p> }
      <footer>
        <button type="button" on.click={on.close()}>"Cancel"</button>
        <button class="primary">"Save"</button>
      </footer>
    </form>
  </dialog.Dialog>
}

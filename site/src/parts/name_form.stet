import ../rules/names
import ./keep_typing { KeepTyping }

// A field and a button that add something by its name, which mustn't be one that's `taken`.
pub view NameForm(label: Str, example: Str, button: Str, taken: [Text], on.add: Text) {
  var name = ""
  var problem: Text? = none

  fn add() {
    @problem = names.name_problem(@name, taken)
    if @problem is not none { return }
    on.add(names.tidy(@name))
    @name = ""
  }

  <form on.submit={add()}>
    <KeepTyping is_unsaved={not @name.is_blank()}/>
    <label>
      {label}
      <input maxlength="60" placeholder={example} value={edit @name} on.input={@problem = none}/>
    </label>
    <button>{button}</button>
    if @problem is some(problem) { <small class="danger" role="alert">{problem}</small> }
  </form>
}

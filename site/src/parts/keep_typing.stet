import router
import widgets/dialog

const question = "Leave without saving what you’ve typed?"

var unsaved_count = 0

// Asks before a link, Back or a reload would lose something that's been typed and isn't saved.
pub view KeepTyping(is_unsaved: Bool) {
  task ask {
    run while is_unsaved

    @unsaved_count += 1
    on_exit(() => @unsaved_count -= 1)
    await router.ask_before_leaving(question)
  }
}

// Goes around a field that saves when it's left, or at Enter. Until then its typing is unsaved, and
// so is text that it couldn't read.
pub view SavesOnChange(is_unread: Bool = false, children: view(), ...span) {
  var is_typing = false

  <span
    on.input={@is_typing = true}
    on.change={@is_typing = false}
    on.focusout={@is_typing = false}
    ...
  >
    <KeepTyping is_unsaved={@is_typing or is_unread}/>
    children()
  </span>
}

// The router doesn't hear a button. So one that takes the screen's fields away has to ask this
// first.
pub fn may_leave() -> Bool {
  @unsaved_count == 0
    or await dialog.confirm(question, accept: "Leave", decline: "Stay", is_destructive: true)
}

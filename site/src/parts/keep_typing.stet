import router
import widgets/dialog

const question = "Leave without saving what you’ve typed?"

var unsaved_count = 0

// Asks before a link, Back or a reload would lose something that's been typed and isn't saved.
pub view KeepTyping(is_unsaved: Bool) {
  task ask {
    run while is_unsaved

    @unsaved_count += 1
    on_exit(() => @unsaved_count -= 1)
    await router.ask_before_leaving(question)
  }
}

// The router doesn't hear a button. So one that takes the screen's fields away has to ask this
// first.
pub fn may_leave() -> Bool {
  @unsaved_count == 0
    or await dialog.confirm(question, accept: "Leave", decline: "Stay", is_destructive: true)
}

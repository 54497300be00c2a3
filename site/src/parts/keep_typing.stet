import router

// Asks before a link, Back or a reload would lose something that's been typed and isn't saved.
pub view KeepTyping(is_unsaved: Bool) {
  task ask {
    run while is_unsaved

    await router.ask_before_leaving("Leave without saving what you’ve typed?")
  }
}

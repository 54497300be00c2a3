import widgets/toasts
import ../store

// Shows a notice of the change that has just been made, and returns whether to take it back. By
// the time that Undo is pressed, the family may have left the example or opened it, and the change
// mustn't be undone in the other plan.
pub fn offer_undo(notice: Str) -> Bool {
  was_example = copy store.is_example
  is_pressed = await toasts.show_with_button(notice, "Undo")
  is_pressed and store.is_example == was_example
}

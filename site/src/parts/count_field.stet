import ../rules/items { Count, Item }
import ./keep_typing { KeepTyping }

// Asks how many of an item there are. It draws nothing for an item that doesn't come in numbers.
pub view CountField(item: Item, count: Count, on.change: Count) {
  var is_typing = false

  unit = item.unit() else return

  <span
    class="count"
    on.input={@is_typing = true}
    on.change={@is_typing = false}
    on.focusout={@is_typing = false}
  >
    <KeepTyping is_unsaved={@is_typing}/>
    <input
      type="number"
      min="1"
      max="99"
      aria-label="Number of {unit}s: {item.label()}"
      value={count}
      on.change={on.change(value)}
    />
    <span class="muted">
      if count == 1 { {unit} } else { "{unit}s" }
    </span>
  </span>
}

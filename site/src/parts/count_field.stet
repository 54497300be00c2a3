import ../rules/items { Count, Item }
import ./keep_typing { SavesOnChange }

// Asks how many of an item there are. It draws nothing for an item that doesn't come in numbers.
pub view CountField(item: Item, count: Count, on.change: Count) {
  unit = item.unit() else return

  <SavesOnChange class="count">
    <input
      type="number"
      min="1"
      max="99"
      aria-label="Number of {unit}s: {item.label()}"
      value={count}
      on.change={on.change(value)}
    />
    <span class="muted">
      if count == 1 { {unit} } else { "{unit}s" }
    </span>
  </SavesOnChange>
}

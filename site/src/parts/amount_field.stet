import ../rules/money { Cents }
import ../rules/price { Price }
import ./keep_typing { SavesOnChange }

// A field in dollars, which shows the `saved` amount. Text that `understand` turns down stays in
// the field as `unread`, and a message gives the `advice`. The children go between the two.
pub view AmountField(
  label: Str,
  saved: Cents?,
  understand: fn(Str) -> Price?,
  advice: Str,
  edit unread: Text?,
  on.change: Price,
  children: view(),
  ...input,
) {
  live shown = if saved is some(cents) { money.plain(cents) } else { "" }

  fn enter(typed: Str) {
    price = understand(typed) else {
      @unread = typed
      return
    }

    @unread = none
    on.change(price)
  }

  <SavesOnChange class="input" is_unread={@unread is not none}>
    <span class="muted">"$"</span>
    <input
      inputmode="decimal"
      autocomplete="off"
      aria-label={label}
      aria-invalid={@unread is not none}
      value={@unread else @shown}
      on.change={enter(value)}
      ...
    />
  </SavesOnChange>
  children()
  if @unread is not none {
    <small class="danger" role="alert">
      "{advice} "
      if @shown.is_empty() { "Nothing is saved yet." } else { "It’s still ${@shown}." }
    </small>
  }
}

import icons { Icon }
import ../store

// Draws its children once there's something to price, and until then says what's needed.
pub view WhenReady(children: view()) {
  if store.current.homes.is_empty() {
    <div class="empty">
      <Icon name={icons.scroll_text}/>
      <h1>"There’s nothing to price yet"</h1>
      <p>"Estimates appear once you’ve entered a funeral home’s price list."</p>
      <a class="button primary" href="?step=lists">"Enter a price list"</a>
    </div>
  } else if store.current.wishes.is_empty() {
    <div class="empty">
      <Icon name={icons.list_checks}/>
      <h1>"There’s nothing to price yet"</h1>
      <p>"Estimates appear once you’ve ticked at least one wish."</p>
      <a class="button primary" href="?step=wishes">"Choose your wishes"</a>
    </div>
  } else {
    children()
  }
}

import widgets/dialog
import widgets/toasts
import ../parts/keep_typing { KeepTyping }
import ../rules/home { Home }
import ../rules/items { Standard }
import ../rules/paste/findings { Finding, read_list, repeated_item }
import ../rules/price { Price }
import ../rules/wording
import ../store

// Takes the text of a price list, and then has the family check what was found in it. The two steps
// share no button, so Stet drops the rest of a double click or tap, whatever comes under it.
pub view PasteDialog(home: Home, on.close) {
  var findings: List<Finding> = []

  // The browser would still have that second press select a word, or open a select.
  fn drop_repeat(event: PointerEvent) {
    if event.click_count > 1 and not @findings.is_empty() { event.prevent_default() }
  }

  <dialog.AlertDialog
    class="large"
    aria-label="Paste a price list"
    on.mousedown={drop_repeat(event)}
    on.close={on.close()}
  >
    <KeepTyping is_unsaved={true}/>
    if @findings.is_empty() {
      <TextForm home={home} on.found={@findings = value} on.close={on.close()}/>
    } else {
      <CheckForm home={home} findings={edit @findings} on.close={on.close()}/>
    }
  </dialog.AlertDialog>
}

view TextForm(home: Home, on.found: List<Finding>, on.close) {
  var text = ""
  var has_no_prices = false

  fn find_prices() {
    findings = read_list(@text)
    @has_no_prices = findings.all(finding => finding.price() is none)
    if not @has_no_prices { on.found(findings) }
  }

  <form on.submit={find_prices()}>
    <h2>"Paste the price list from {home.name}"</h2>
    <label>
      "Text from its PDF, email or web page"
      <textarea autofocus placeholder={sample} value={edit @text}></textarea>
    </label>
    <footer>
      if @has_no_prices {
        <p class="danger" role="alert">"No prices were found. Each needs a $ sign."</p>
      }
      <button type="button" on.click={on.close()}>"Cancel"</button>
      <button class="primary">"Find the prices"</button>
    </footer>
  </form>
}

const sample = "Basic services of funeral director and staff ..... $2,195\nEmbalming ..... $750"

view CheckForm(home: Home, edit findings: List<Finding>, on.close) {
  var problem: Text? = none
  live placed = @findings.count(finding => finding.item is not none)

  fn save() {
    if repeated_item(@findings) is some(repeated) {
      @problem = "Two lines are set to “{repeated.label}”. Please leave one out."
      return
    }

    checked = copy @findings
    store.change_home(home.id, it => {
      for finding in checked {
        if finding.item is some(item) and finding.price() is some(price) {
          it.prices[:standard(item)] = price
        }
      }
    })

    toasts.show("Saved {@placed.with_noun("price", "prices")} for {home.name}.", kind: :success)
    on.close()
  }

  <form on.submit={save()}>
    <h2>"Paste the price list from {home.name}"</h2>

    // The focus starts on this text, where a second Enter does nothing.
    <p class="muted" tabindex="-1" autofocus>
      "These are guesses, so please check each line. Packages and extra required fees have to be "
      "added by hand."
    </p>
    <ul>
      for i, finding in @findings key i {
        if finding.price() is some(price) {
          <FoundLine home={home} finding={edit @findings[i]} price={price}/>
        } else {
          <li><span class="source muted">{finding.line}</span></li>
        }
      }
    </ul>
    <footer>
      if @problem is some(problem) { <p class="danger" role="alert">{problem}</p> }
      <button type="button" on.click={on.close()}>"Cancel"</button>
      <button class="primary" disabled={@placed == 0}>
        "Save {@placed.with_noun("price", "prices")}"
      </button>
    </footer>
  </form>
}

view FoundLine(home: Home, edit finding: Finding, price: Price) {
  <li class.left-out={@finding.item is none}>
    <span class="source">{@finding.line}</span>
    <select aria-label="Item for: {@finding.line}" value={edit @finding.item}>
      <option value="">"Leave this out"</option>
      for item in Standard.all { <option value={item.name}>{item.label}</option> }
    </select>
    <span class="found">
      <strong>{wording.price_text(price)}</strong>
      if @finding.item is some(item) {
        earlier = home.listed(:standard(item))
        if item.unit is some(unit) { <small>"per {unit}"</small> }
        if earlier != :unlisted and earlier != price {
          <small class="warning">"was {wording.price_text(earlier)}"</small>
        }
      }
    </span>
    if @finding.doubt is some(doubt) { <small class="note warning">{doubt.note}</small> }
  </li>
}

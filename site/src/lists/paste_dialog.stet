import widgets/dialog
import widgets/toasts
import ../parts/keep_typing { KeepTyping }
import ../rules/home { Home }
import ../rules/items { Standard }
import ../rules/pasted { Finding }
import ../rules/price { Price }
import ../rules/wording
import ../store

// Takes the text of a price list, and then has the family check what was found in it.
pub view PasteDialog(home: Home, on.close) {
  var text = ""
  var findings: List<Finding> = []
  var problem: Text? = none
  live placed = @findings.count(finding => finding.item is not none)

  fn find_prices() {
    found = pasted.read_list(@text)
    if found.all(finding => finding.price() is none) {
      @problem = "No prices were found. Each needs a $ sign."
      return
    }

    @findings = found
    @problem = none
  }

  fn save() {
    if pasted.repeated_item(@findings) is some(repeated) {
      @problem = "Two lines are set to “{repeated.label}”. Please leave one out."
      return
    }

    checked = copy @findings
    store.change_home(home.id, it => {
      for finding in checked {
        if finding.item is some(item) and finding.price() is some(price) {
          it.prices[:standard(item)] = price
        }
      }
    })

    toasts.show("Saved {@placed.with_noun("price", "prices")} for {home.name}.", kind: :success)
    on.close()
  }

  <dialog.AlertDialog class="large" aria-label="Paste a price list" on.close={on.close()}>
    <KeepTyping is_unsaved={true}/>
    <form on.submit={if @findings.is_empty() { find_prices() } else { save() }}>
      <h2>"Paste the price list from {home.name}"</h2>
      if @findings.is_empty() {
        <label>
          "Text from its PDF, email or web page"
          <textarea autofocus placeholder={sample} value={edit @text}></textarea>
        </label>
      } else {
        <p class="muted">
          "These are guesses, so please check each line. Packages and extra required fees have to "
          "be added by hand."
        </p>
        <ul>
          for i, finding in @findings key i {
            if finding.price() is some(price) {
              <FoundLine home={home} finding={edit @findings[i]} price={price}/>
            } else {
              <li><span class="source muted">{finding.line}</span></li>
            }
          }
        </ul>
      }
      <footer>
        if @problem is some(problem) { <p class="danger" role="alert">{problem}</p> }
        <button type="button" on.click={on.close()}>"Cancel"</button>
        <button class="primary" disabled={not @findings.is_empty() and @placed == 0}>
          if @findings.is_empty() {
            "Find the prices"
          } else {
            "Save {@placed.with_noun("price", "prices")}"
          }
        </button>
      </footer>
    </form>
  </dialog.AlertDialog>
}

const sample = "Basic services of funeral director and staff ..... $2,195\nEmbalming ..... $750"

view FoundLine(home: Home, edit finding: Finding, price: Price) {
  <li class.left-out={@finding.item is none}>
    <span class="source">{@finding.line}</span>
    <select aria-label="Item for: {@finding.line}" value={edit @finding.item}>
      <option value="">"Leave this out"</option>
      for item in Standard.all { <option value={item.name}>{item.label}</option> }
    </select>
    <span class="found">
      <strong>{wording.price_text(price)}</strong>
      if @finding.item is some(item) {
        earlier = home.listed(:standard(item))
        if item.unit is some(unit) { <small>"per {unit}"</small> }
        if earlier != :unlisted and earlier != price {
          <small class="warning">"was {wording.price_text(earlier)}"</small>
        }
      }
    </span>
    if @finding.doubt is some(doubt) { <small class="note warning">{doubt.note}</small> }
  </li>
}

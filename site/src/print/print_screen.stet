// The last step, which shows the sheets as they'll be printed.
import icons { Icon }
import ../parts/when_ready { WhenReady }
import ../store
import ./sheets { HomeSheet, SummarySheet }

pub view PrintScreen() {
  <WhenReady>
    <header class="screen-only">
      <hgroup>
        <h1>"Estimates to take with you"</h1>
        <p>"A summary for the family, and a matching sheet to show each home."</p>
      </hgroup>
      <button class="primary" on.click={Window.print()}>
        <Icon name={icons.printer}/>"Print or save as PDF"
      </button>
    </header>
    <label class="screen-only person">
      "Name to put on the sheets (optional)"
      <input
        maxlength="60"
        value={store.current.person}
        on.input={store.change(plan => plan.person = copy value)}
      />
    </label>
    <div class="sheets light">
      <SummarySheet/>
      for estimate in store.estimates key estimate.home.id { <HomeSheet estimate={estimate}/> }
    </div>
  </WhenReady>
}

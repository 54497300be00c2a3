// What stands around the list of wishes: places to start from, reminders and running totals.
import widgets/dialog
import ../compare/cards { Badge }
import ../rules/card_notes
import ../rules/ranking { standing }
import ../rules/suggestions { StartingPoint, reminders }
import ../rules/verdict
import ../store

pub view StartingPoints() {
  <div class="starting-points" role="group" aria-label="Start from a usual list">
    for point in StartingPoint.all {
      <button
        class="plain"
        aria-label={point.title}
        aria-pressed={store.current.wishes == point.wishes()}
        on.click={start_from(point)}
      >
        <strong>{point.title}</strong>
        <small>{point.summary}</small>
      </button>
    }
  </div>
}

action start_from(point: StartingPoint) {
  skip if running

  has_own_choices = not store.current.wishes.is_empty()
    and StartingPoint.all.all(other => other.wishes() != store.current.wishes)
  if has_own_choices {
    detail = "This replaces what you’ve ticked. Your prices stay."
    if not await dialog.confirm("Start from “{point.title}”?", detail: detail, accept: "Replace") {
      return
    }
  }

  store.change(plan => plan.wishes = point.wishes())
}

pub view RunningTotals() {
  <section class="panel">
    <h2>"So far"</h2>
    if store.estimates.is_empty() {
      <p class="muted">
        "Totals appear here once you’ve " <a href="?step=lists">"entered a price list"</a> "."
      </p>
    } else if store.current.wishes.is_empty() {
      <p class="muted">"Tick something to see what it comes to at each home."</p>
    } else {
      for estimate in store.estimates key estimate.home.id {
        <div class="running">
          <span>{estimate.home.name}</span>
          <strong>{verdict.total_text(estimate.chosen)}</strong>
          <div>
            <Badge rank={standing(estimate, store.estimates)}/>
            if card_notes.gaps_text(estimate.chosen) is some(text) {
              " " <small class="warning">{text}</small>
            }
          </div>
        </div>
      }
    }
  </section>
}

pub view Reminders() {
  live found = reminders(store.current.wishes)

  if not @found.is_empty() {
    <section class="panel">
      <h2>"You may also need"</h2>
      for reminder in @found {
        <p class="reminder">
          "{reminder.reason} "
          <button class="link" on.click={store.set_wish(:standard(reminder.item), 1)}>
            "Add {reminder.item.label.lower_ascii()}"
          </button>
        </p>
      }
    </section>
  }
}

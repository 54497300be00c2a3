import locale
import ../compare/itemized_table { ItemizedTable }
import ../compare/ways_list { WaysList }
import ../rules/card_notes
import ../rules/estimate { Estimate }
import ../rules/questions
import ../rules/verdict { verdict }
import ../store

// More columns than this would run off the paper.
const homes_per_table = 4

pub view SummarySheet() {
  live summary = verdict(store.estimates)

  <Sheet title="Funeral prices side by side" subtitle="">
    <p class="headline">{@summary.headline}</p>
    for i, detail in @summary.details key i { <p>{detail}</p> }
    for i, group in store.estimates.chunks(homes_per_table) key i {
      <ItemizedTable shown={group} label="All the estimates"/>
    }
  </Sheet>
}

pub view HomeSheet(estimate: Estimate) {
  <Sheet title={estimate.home.name} subtitle={estimate.home.phone}>
    <div class="two-parts">
      <ItemizedTable
        shown={[copy estimate]}
        label="Estimate for {estimate.home.name}"
        amount_heading="Amount"
      />
      <div>
        <h3>"How this was priced"</h3>
        <p>{card_notes.method(estimate)}</p>
        for text in card_notes.unused_texts(estimate.chosen) { <p>{text}</p> }
        if card_notes.ceiling_text(estimate) is some(text) { <p>{text}</p> }
        <WaysList estimate={estimate}/>
      </div>
    </div>
    <h3>"Questions to ask"</h3>
    <ol>
      for question in questions.about_prices(estimate) {
        <li>
          <div class="answerable">
            <span><strong>"{question.about.label()}: "</strong>{question.text}</span>
            <span class="blank" aria-hidden="true">
              if question.models.is_empty() { "$" } else { "Pick:" }
            </span>
          </div>
        </li>
      }
      for text in questions.to_confirm(estimate) { <li>{text}</li> }
    </ol>
  </Sheet>
}

view Sheet(title: Str, subtitle: Str, children: view()) {
  var today = locale.local_date(Clock.now())
  live person = store.current.person.trim()

  <article class="paper">
    <div class="masthead">
      <h2>{title} " " <small>{subtitle}</small></h2>
      <p class="prepared">
        if store.is_example { "Made-up example · " }
        if not @person.is_empty() { "For {@person} · " }
        if @today is some(today) { {locale.date(today, :long)} }
      </p>
    </div>
    children()
    <small class="small-print">
      "Worked out by the family from price lists, and not a quote. Ask for the home’s own written "
      "statement before you pay."
    </small>
  </article>
}

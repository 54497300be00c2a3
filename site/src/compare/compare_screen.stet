// The third step, which sets the homes' estimates side by side.
import ../parts/when_ready { WhenReady }
import ../rules/verdict { verdict }
import ../store
import ./cards { Cards }
import ./itemized_table { ItemizedTable }

pub view CompareScreen() {
  live summary = verdict(store.estimates)

  <WhenReady>
    <header>
      <hgroup class="verdict">
        <h1>{@summary.headline}</h1>
        for i, detail in @summary.details key i { <p>{detail}</p> }
      </hgroup>
    </header>
    <Cards estimates={store.estimates}/>
    <section>
      <h2>"Item by item"</h2>
      <div class="panel"><ItemizedTable shown={store.estimates} label="Item by item"/></div>
    </section>
  </WhenReady>
}

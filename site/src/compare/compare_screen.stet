// The third step, which sets the homes' estimates side by side.
import ../parts/when_ready { WhenReady }
import ../rules/verdict { verdict }
import ../store
import ./cards { Cards }
import ./itemized_table { ItemizedTable }
import ./picks { Picks }
import ./questions_panel { QuestionsPanel }
import ./ways_list { WaysList }

pub view CompareScreen() {
  live summary = verdict(store.estimates)

  <WhenReady>
    <header>
      <hgroup class="verdict">
        <h1>{@summary.headline}</h1>
        for i, detail in @summary.details key i { <p>{detail}</p> }
      </hgroup>
      <button on.click={Window.scroll_to("questions")}>"See what to ask"</button>
    </header>
    <Cards estimates={store.estimates}/>
    <Picks estimates={store.estimates}/>
    <section>
      <h2>"Item by item"</h2>
      <div class="panel"><ItemizedTable shown={store.estimates} label="Item by item"/></div>
    </section>
    <section>
      <h2>"Would a package help?"</h2>
      <p class="muted">
        "Each total is for all your wishes, with required fees and outside costs."
      </p>
      <div class="per-home">
        for estimate in store.estimates key estimate.home.id {
          <div class="panel"><h3>{estimate.home.name}</h3><WaysList estimate={estimate}/></div>
        }
      </div>
    </section>
    <section id="questions">
      <h2>"Questions to ask"</h2>
      <p class="muted">"Enter each price as you hear it, and the estimates will follow."</p>
      <div class="stack">
        for estimate in store.estimates key estimate.home.id {
          <QuestionsPanel estimate={estimate}/>
        }
      </div>
    </section>
  </WhenReady>
}

// The first screen, which shows what the page does on the example's prices.
import router
import ./compare/cards { Cards }
import ./parts/keep_typing { may_leave }
import ./rules/estimate { estimates_for }
import ./rules/example { example_plan }
import ./store

pub view Welcome() {
  fn begin() {
    store.close_example()
    router.push("?step=lists")
  }

  fn try_example() {
    store.open_example()
    router.push("?step=compare")
  }

  <div class="hero">
    <h1>"One list of wishes, priced at every funeral home."</h1>
    <p>
      "Each home bundles its prices differently. Copy in their lists and tick what you’d like. "
      "You’ll see what it comes to at each, whether a package helps, and what you still need to ask."
    </p>
    <div class="row">
      <button class="primary" on.click={begin()}>
        if store.has_own_work {
          "Continue with your price lists"
        } else {
          "Start with your price lists"
        }
      </button>
      <button on.click={try_example()}>"Look through the example"</button>
    </div>
    <small class="muted">"There’s no account. What you enter stays in this browser."</small>
  </div>
  <figure>
    <figcaption>"An example: a cremation with a viewing, at three made-up homes"</figcaption>
    <Cards estimates={estimates_for(example_plan())}/>
  </figure>
  <div class="columns promises">
    <div>
      <h2>"Gaps are named"</h2>
      <p>
        "If a list leaves out something you want, its estimate says so, and is never called the cheapest."
      </p>
    </div>
    <div>
      <h2>"Nothing is counted twice"</h2>
      <p>
        "What comes in a package isn’t charged again. Required fees and outside costs are added once."
      </p>
    </div>
    <div>
      <h2>"Packages have to help"</h2>
      <p>
        "A package is used only when it costs no more than buying separately, or has something you "
        "need that isn’t sold by itself. If it has only a starting price, the estimate stays incomplete."
      </p>
    </div>
  </div>
}

pub view ExampleBanner() {
  action leave() {
    skip if running

    if not await may_leave() { return }
    store.close_example()
    router.push("?step=lists")
  }

  <div class="banner screen-only">
    <span>
      "This is an example with made-up prices. Change anything you like, but it’s gone when this tab is closed."
    </span>
    <button class="small" on.click={leave()}>"Leave the example"</button>
  </div>
}

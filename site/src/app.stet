import icons { Icon }
import router
import site
import widgets/dialog
import widgets/toasts
import ./compare/compare_screen { CompareScreen }
import ./keeping { Keeping }
import ./lists/lists_screen { ListsScreen }
import ./parts/step { NextStep, Step }
import ./print/print_screen { PrintScreen }
import ./rules/catalog { Catalog }
import ./rules/home { Home }
import ./rules/plan { Plan }
import ./store
import ./welcome { ExampleBanner, Welcome }
import ./wishes/wishes_screen { WishesScreen }

const config = site.Config { base: "./" }

// Whichever button starts it, the family's work isn't erased until they've said yes.
claim before store.erase_own() { dialog.confirm returned true }

// Nor is a home, a package, a model, a fee or a wish of their own removed.
claim before Plan.remove_home(_, _) { dialog.confirm returned true }
claim before Home.remove_package(_, _) { dialog.confirm returned true }
claim before Catalog.remove_model(_, _) { dialog.confirm returned true }
claim before Home.forget(_, _) { dialog.confirm returned true }
claim before Plan.remove_own_item(_, _) { dialog.confirm returned true }

// The step is in the query string, so that the page works in any folder of any host.
view Page() {
  live step = Step.from_name(router.query("step") else "")

  <title>"{@step?.title else "Welcome"} · Funeral Prices Side by Side"</title>
  <div class="shell">
    <header>
      <a class="brand" href="?"><Icon name={icons.leaf}/>"Funeral Prices Side by Side"</a>
      <nav aria-label="Steps">
        for other in Step.all {
          <a href="?step={other.name}" aria-current={if other == @step { "page" }}>
            <span class="step-number" aria-hidden="true">"{Int(other) + 1}"</span>
            {other.title}
          </a>
        }
      </nav>
    </header>
    <Screen key={(@step, store.is_example)} step={@step}/>
    <dialog.ConfirmDialog/>
    <toasts.ToastList/>
  </div>
}

view Screen(step: Step?) {
  task start_at_the_top { Window.scroll_to("screen") }

  <main id="screen" class="flow" tabindex="-1">
    if store.is_unreadable {
      <p class="alert warning screen-only" role="alert">
        "What was saved in this browser couldn’t be read, so the page has started afresh."
      </p>
    }
    if step is some(shown) {
      if store.is_example { <ExampleBanner/> }
      match shown {
        :lists => <ListsScreen/>
        :wishes => <WishesScreen/>
        :compare => <CompareScreen/>
        :print => <PrintScreen/>
      }
      <NextStep after={shown}/>
    } else {
      <Welcome/>
    }
    <Keeping/>
  </main>
}

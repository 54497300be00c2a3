import random
import test_tabs { BrowserTab, TabStorageArea, css, open_tab, role, wait }
import ./rules/home { Home }
import ./rules/plan { Plan }
import ./rules/plan_file
import ./steps { add_home, add_list, enter, open_example, open_file, save_file, tick_box }

with test_tabs

test "the example in README.md runs as shown" {
  tab = open_tab("/")
  tab.click("Start with your price lists")
  add_list(tab, "Ash", [("Basic services fee", "2000"), ("Urn", "300")])
  add_list(tab, "Elm", [("Basic services fee", "1900")])
  tab.click("Wishes")
  tab.click(tick_box("Urn"))
  tab.click("Compare")
  expect tab.texts(css(".verdict :is(h1, p)")) == [
    "Ash has the only complete estimate, at $2,300.",
    "Elm has 1 item with no firm price. It would cost less if that adds under $400 to its total.",
  ]

  tab.type("Price of Urn at Elm", "250")
  tab.click("Save Urn at Elm")
  expect tab.texts(css(".verdict :is(h1, p)")) == ["Elm is the cheapest, at $2,150."]
}

test "trying the example leaves the family's own lists alone" {
  tab = open_tab("/?step=lists")
  add_home(tab, "Ash")
  tab.click("Funeral Prices Side by Side")
  tab.click("Look through the example")
  tab.click("Price lists")
  enter(tab, "Urn", "1")
  add_home(tab, "Elm")
  tab.reload()
  expect tab.count(role(:tab)) == 4
  tab.click("Leave the example")
  expect tab.texts(role(:tab)) == ["Ash"]
  expect tab.value("Urn") == ""
}

test "a home that's entered in the example is still there after a look at the first screen" {
  tab = open_example()
  tab.click("Price lists")
  add_home(tab, "Elm")
  tab.click("Funeral Prices Side by Side")
  tab.click("Look through the example")
  tab.click("Price lists")
  expect tab.texts(role(:tab)).last() == "Elm"
}

test "text that's left in the example doesn't cover the family's own price" {
  tab = open_tab("/?step=lists")
  add_home(tab, "Ash")
  enter(tab, "Urn", "90")
  tab.click("Funeral Prices Side by Side")
  tab.click("Look through the example")
  tab.click("Price lists")
  enter(tab, "Urn", "12,50")
  tab.click("Leave the example")
  tab.click("Leave")
  expect tab.value("Urn") == "90"
}

type Move = to_example | to_own | leave_example | reload | enter_price

test "the example and the family's own plan each keep what was last entered in them" {
  set_time_limit(5m)
  tab = open_tab("/?step=lists")
  add_home(tab, "Ash")
  var own = "", example = "225", is_example = false
  var rng = random.new(1)
  for amount in 0..150 {
    move = Move.all[rng.below(Move.all.size)]
    match move {
      :to_example | :to_own => {
        is_example = move == :to_example
        tab.click("Funeral Prices Side by Side")
        tab.click(
          if is_example { "Look through the example" } else { "Continue with your price lists" }
        )
        tab.click("Price lists")
      }
      :leave_example => {
        if is_example { tab.click("Leave the example") }
        is_example = false
      }
      :reload => tab.reload()
      :enter_price => {
        enter(tab, "Urn", "{amount}")
        if is_example { example = "{amount}" } else { own = "{amount}" }
      }
    }

    expect tab.value("Urn") == if is_example { example } else { own }
  }
}

test "a saved file opens in a relative's browser, once they agree to lose what's there" {
  tab = open_tab("/?step=lists")
  add_home(tab, "Ash")
  enter(tab, "Basic services fee", "1900")
  enter(tab, "Urn", "95")
  tab.click("Wishes")
  tab.click(tick_box("Urn"))
  file = save_file(tab)

  relative = open_tab("/?step=lists", browser: "relative")
  add_home(relative, "Elm")
  open_file(relative, file.bytes)
  relative.click("Cancel")
  expect relative.texts(role(:tab)) == ["Elm"]
  open_file(relative, file.bytes)
  relative.click("Replace")
  expect relative.texts(css("h1")) == ["Your wishes come to $1,995 at Ash."]
}

test "a file with the highest id still opens after a home is added" {
  tab = open_tab("/")
  open_file(tab, plan_file.write(Plan { homes: [Home { id: 999_999, name: "Ash" }] }).bytes)
  tab.click("Price lists")
  add_home(tab, "Elm")
  expect plan_file.read(save_file(tab))?.homes.size == 2
}

test "the wrong file changes nothing, and erasing takes a yes" {
  tab = open_tab("/?step=lists")
  add_home(tab, "Ash")
  open_file(tab, "\{\}".bytes)
  expect tab.is_visible("That isn’t a file that was saved from this page.")
  tab.click("Erase everything")
  tab.click("Cancel")
  expect tab.texts(role(:tab)) == ["Ash"]
  tab.click("Erase everything")
  tab.click("Erase")
  expect tab.is_visible("Start with your price lists")
  expect not tab.stored_keys(:local).any(key => (tab.stored(:local, key) else "").contains("Ash"))
}

test "damaged storage is reported, and is erased with the rest" {
  tab = open_tab("/")
  tab.store(:local, "funeral-plan", "oops")
  tab.reload()
  expect tab.is_visible(
    "What was saved in this browser couldn’t be read, so the page has started afresh."
  )
  tab.click("Price lists")
  add_home(tab, "Ash")
  tab.click("Erase everything")
  tab.click("Erase")
  expect tab.stored_keys(:local) == ["funeral-plan"]
}

test "saved work that can't be read can be erased straight away" {
  tab = open_tab("/")
  tab.store(:local, "funeral-plan", "\{\"person\":\"Ada Byrne")
  tab.reload()
  expect tab.is_enabled("Erase everything")
}

type Leftover = own_plan | example | damaged | set_aside

test "wherever a name has been left, erasing everything takes it" {
  tab = open_tab("/?step=lists")
  match each(Leftover.all) {
    :own_plan => add_home(tab, "Byrne")
    :example => {
      tab.visit("/")
      tab.click("Look through the example")
      tab.click("Price lists")
      add_home(tab, "Byrne")
      tab.click("Leave the example")
    }
    :damaged => tab.store(:local, "funeral-plan", "Byrne")
    :set_aside => tab.store(:local, "funeral-plan.unread", "Byrne")
  }

  expect is_stored(tab, "Byrne")
  tab.click("Erase everything")
  tab.click("Erase")
  expect not is_stored(tab, "Byrne")
}

fn is_stored(tab: BrowserTab, word: Str) -> Bool {
  [TabStorageArea.local, :session].any(area => {
    tab.stored_keys(area).any(key => (tab.stored(area, key) else "").contains(word))
  })
}

const step_names: List<Text> = ["Price lists", "Wishes", "Compare", "Print"]

test "every step fits a small phone, even with a long name" {
  set_time_limit(120s)
  tab = open_example()
  tab.resize(340, 700)
  tab.click("Price lists")
  add_home(tab, "Featherstonehaugh-Cholmondeley Funeral and Cremation Care")
  for step in step_names + ["Funeral Prices Side by Side"] {
    tab.click(step)
    expect not tab.overflows_horizontally(css("html"))
  }
}

test "a step opens at its top" {
  set_time_limit(120s)
  tab = open_example()
  tab.click("Wishes")
  tab.click("Compare the homes")
  expect 0.0 < tab.bounding_box(css("h1")).y < 300.0
  tab.click("See what to ask")
  wait(1s)
  expect 0.0 < tab.bounding_box(css("#questions h2")).y < 400.0
}

test "whatever is pressed, an incomplete estimate is never marked as the best" {
  set_time_limit(5m)
  for step in step_names {
    tab = open_example()
    tab.click(step)
    for _ in 0..4 {
      tab.run_random_steps(15)
      tab.visit("/?step=compare")
      expect tab.count(css(".home-card.best .gaps")) == 0
      tab.click(step)
    }

    tab.close()
  }
}

test "an address with an unknown step shows the first screen" {
  tab = open_tab("/?step=nowhere")
  expect tab.is_visible("Start with your price lists")
}

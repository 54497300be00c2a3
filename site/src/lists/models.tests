import test_tabs { BrowserTab, css, open_tab, role }
import ../steps { add_home, add_model, enter }

with test_tabs

fn ash() -> BrowserTab {
  tab = open_tab("/?step=lists")
  add_home(tab, "Ash")
  add_model(tab, "casket", "Pine", "995")
  add_model(tab, "casket", " Steel ", "$1,800")
  tab
}

fn models(tab: BrowserTab) -> List<Text> { tab.texts(css(".model span")) }

test "a model can be corrected, renamed, and removed after a yes" {
  tab = ash()
  tab.click("Change the casket Steel")
  enter(tab, "Price in dollars", "2,000")
  tab.click("Change the casket Steel")
  enter(tab, "Name", "Grey steel")
  tab.click("Remove the casket Pine")
  tab.click("Cancel")
  tab.reload()
  expect models(tab) == ["Pine", "$995", "Grey steel", "$2,000"]
  tab.click("Remove the casket Pine")
  tab.click("Remove")
  expect models(tab) == ["Grey steel", "$2,000"]
}

test "a model needs a name of its own and a firm price" {
  tab = ash()
  not_firm = "Please give the model one firm price, like 1,800."
  for (name, price, problem) in [
    (" ", "900", "Please give it a name."),
    ("Pine", "900", "“Pine” is already here. Please use another name."),
    ("pine ", "900", "“Pine” is already here. Please use another name."),
    ("Oak", "", not_firm),
    ("Oak", "from 900", not_firm),
    ("Oak", "n/a", not_firm),
  ] {
    add_model(tab, "casket", name, price)
    expect tab.texts(css("dialog .danger")) == [problem]
    tab.click("Cancel")
  }

  tab.click("Change the casket Steel")
  enter(tab, "Name", "Pine")
  expect tab.is_visible("“Pine” is already here. Please use another name.")
  tab.click("Cancel")
  expect models(tab) == ["Pine", "$995", "Steel", "$1,800"]
}

test "another item or another home can use the same name" {
  tab = ash()
  add_model(tab, "urn", "Pine", "80")
  add_model(tab, "vault", "Steel", "1,300")
  add_home(tab, "Elm")
  add_model(tab, "casket", "Pine", "1,100")
  expect models(tab) == ["Pine", "$1,100"]
  tab.click(role(:tab, "Ash"))
  expect models(tab) == ["Pine", "$80", "Pine", "$995", "Steel", "$1,800", "Steel", "$1,300"]
}

test "two tabs that add models at once lose none, and can't share a name" {
  tab = ash()
  tab.click("Add a model of casket")
  tab.type("Name", "Oak")
  other = open_tab("/?step=lists")
  add_model(other, "casket", "Oak", "2,100")
  enter(tab, "Price in dollars", "2,400")
  expect tab.is_visible("“Oak” is already here. Please use another name.")
  enter(tab, "Name", "Dark oak")
  expect models(other)[4..] == ["Oak", "$2,100", "Dark oak", "$2,400"]
}

// Steps that many page tests take.
import test_tabs { BrowserTab }

pub fn add_home(tab: BrowserTab, name: Str) {
  tab.click("Add a funeral home")
  tab.type("Name", name)
  tab.click("Save")
}

pub fn enter(tab: BrowserTab, field: Str, text: Str) {
  tab.type(field, text)
  tab.press("enter")
}

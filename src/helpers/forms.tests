// Fills in the forms that several screens have.
import test_tabs { BrowserTab }

pub fn sign_in_by_form(tab: BrowserTab, name: Str, password: Str) {
  tab.type("Email", "{name}@example.com")
  tab.type("Password", password)
  tab.click("Sign in")
}

pub fn type_month(tab: BrowserTab, label: Str, month: Str) {
  (name, year) = month.cut(' ')
  tab.type("Month {label}", name)
  tab.type("Year {label}", year else "")
}

// With no `moved_out`, they're still there.
pub fn type_tenancy(tab: BrowserTab, moved_in: Str, moved_out: Str? = none) {
  type_month(tab, "moved in", moved_in)
  if moved_out is some(month) {
    type_month(tab, "moved out", month)
  } else {
    tab.click("Still there")
  }

  tab.type("Was the rent on time?", "Mostly")
  tab.type("Would you rent to them again?", "Yes")
}

// What's in the fields for moving in and moving out, as far as they're shown.
pub fn shown_months(tab: BrowserTab) -> List<Text> {
  ["moved in", "moved out"]
    .filter(label => tab.is_visible("Year {label}"))
    .map(label => "{tab.value("Month {label}")} {tab.value("Year {label}")}")
}

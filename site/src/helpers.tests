// Steps that the page tests share.
import json
import test_tabs { BrowserTab, open_tab }
import ./rules/helpers { small_farm }
import ./rules/plan { Plan }

pub fn open_plan(plan: Plan) -> BrowserTab {
  tab = open_tab("/")
  tab.store(:local, "flight-day", "\{\"plan\":{json.encode(plan)}}")
  tab
}

pub fn open_small_farm() -> BrowserTab { open_plan(small_farm) }

pub fn enter(tab: BrowserTab, label: Str, text: Str) {
  tab.type(label, text)
  tab.press("enter")
}

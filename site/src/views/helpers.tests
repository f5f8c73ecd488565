// Steps and questions that the page's tests share.
import test_tabs { BrowserTab, css }

pub fn module_names(tab: BrowserTab) -> List<Text> { tab.texts(css(".module h2")) }

pub fn knob_values(tab: BrowserTab, module: Str) -> List<Text> {
  tab.texts(css("[aria-label='{module}'] .dial .value"))
}

// Steps on a page, and readings of one, that several features' tests need.
import test_tabs { BrowserTab, TestFile, css }

pub fn sign_in_by_form(tab: BrowserTab, name: Str, password: Str) {
  tab.type("Email", "{name}@example.com")
  tab.type("Password", password)
  tab.click("Sign in")
}

// Returns what People says under this person's name.
pub fn status_on(tab: BrowserTab, name: Str) -> Text {
  line = tab.texts(css(".list small")).first_where(it => it.starts_with("{name}@example.com"))
  Text((line else panic("not listed")).cut_text(" · ").1 else "")
}

pub fn press_download(tab: BrowserTab) -> TestFile {
  earlier = tab.downloads().size
  tab.click("Download")
  expect test_tabs.becomes_true(5s, () => tab.downloads().size == earlier + 1)
  tab.downloads()[earlier]
}

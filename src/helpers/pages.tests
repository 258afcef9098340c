// Steps on a page, and readings of one, that several features' tests need.
import test_tabs { BrowserTab, TestFile, css }
import ./actor { Actor }

pub fn sign_in_by_form(tab: BrowserTab, person: Actor, password: Str = "a-password") {
  tab.type("Email", person.email())
  tab.type("Password", password)
  tab.click("Sign in")
}

// Returns what People says under this person's name.
pub fn status_on(tab: BrowserTab, person: Actor) -> Text {
  line = tab.texts(css(".list small")).first_where(it => it.starts_with(person.email()))
  Text((line else panic("not listed")).cut_text(" · ").1 else "")
}

pub fn press_download(tab: BrowserTab) -> TestFile {
  earlier = tab.downloads().size
  tab.click("Download")
  expect test_tabs.becomes_true(5s, () => tab.downloads().size == earlier + 1)
  tab.downloads()[earlier]
}

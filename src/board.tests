// Finds things on the Groups screen, where each box is a zone.
import test_tabs { BrowserTab, css }

// Each zone's name, and the districts that have a card in it.
pub fn zones(tab: BrowserTab) -> List<Text> {
  names = tab.texts(css(".zone h2"))
  List.filled_by(names.size, i => {
    "{names[i]}: {tab.texts(css("{zone_selector(i + 1)} .district strong")).join(", ")}"
  })
}

// What each group is said to add to the order.
pub fn adds(tab: BrowserTab) -> List<Text> { tab.texts(css(".adds strong")) }

// The cost and the units of the order that's under the board.
pub fn total(tab: BrowserTab) -> List<Text> { tab.texts(css(".summary dd"))[..2] }

// ## Targets

// The first is "On their own".
pub fn zone(number: Int) -> Text { css(zone_selector(number)) }

fn zone_selector(number: Int) -> Text { ".zone:nth-of-type({number})" }

pub fn heading(group: Str) -> Text { css(".zone h2", text: group) }

pub fn cards_in(group: Str) -> Text { css("ul[aria-label='{group}']") }

pub fn card(district: Str, group: Str) -> Text {
  css("ul[aria-label='{group}'] strong", text: district)
}

pub fn menu(district: Str, group: Str) -> Text {
  css("ul[aria-label='{group}'] [aria-label='Choose groups for {district}']")
}

// A group, in a card's open menu.
pub fn choice(group: Str) -> Text { css("[role=menuitemcheckbox]", text: group) }

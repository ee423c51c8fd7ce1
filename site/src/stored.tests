// How the page tests write and read the browser's storage. Nothing else in them knows where the
// pack is kept.
import json
import test_tabs { BrowserTab }
import ./rules/pack { Pack }

// The tab hears of this at once, as it does when another tab saves.
pub fn save_in_another_tab(tab: BrowserTab, pack: Pack) { store_text(tab, json.encode(pack)) }

// The tab misses this, as it does while it's frozen, and goes on showing the pack that it had.
pub fn save_unnoticed(tab: BrowserTab, pack: Pack) { store_text_unnoticed(tab, json.encode(pack)) }

// These two are for text that today's page wouldn't write, such as an old or a damaged pack.
pub fn store_text(tab: BrowserTab, text: Str, key: Str = "pack") { tab.store(:unsent, key, text) }

pub fn store_text_unnoticed(tab: BrowserTab, text: Str) {
  tab.store(:unsent, "pack", text, is_heard: false)
}

pub fn stored_text(tab: BrowserTab) -> Text? { tab.stored(:unsent, "pack") }

pub fn stored_pack(tab: BrowserTab) -> Pack {
  json.try_decode<Pack>(stored_text(tab) else "") else panic("a pack is saved")
}

// Whether what's saved is this pack, byte for byte.
pub fn is_saved_as(tab: BrowserTab, pack: Pack) -> Bool { stored_text(tab) == json.encode(pack) }

// Returns each key, with its text.
pub fn all_stored(tab: BrowserTab) -> List<(Text, Text)> {
  tab.stored_keys(:unsent).map(key => (key, tab.stored(:unsent, key) else panic("it's listed")))
}

// Counts the keys under which these words are stored.
pub fn copies_of(tab: BrowserTab, words: Str) -> Int {
  all_stored(tab).count(((_, text)) => text.contains(words))
}

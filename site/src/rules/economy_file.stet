// An economy as a JSON file, which may have been written by hand or by a game's own tools.
import json
import unicode
import ./economy { Economy }

pub data BadFile { reason: Text }

pub fn write(economy: Economy) -> Text { json.pretty(json.encode(economy)) }

// The reading is strict, so that a misspelled "daily_limit" isn't taken for no limit.
pub fn parse(text: Str) -> Economy fails BadFile {
  economy = json.decode_strict<Economy>(text) catch error { fail BadFile { reason: "{error}" } }
  (items, exchanges) = (economy.items, economy.exchanges)
  names = Set.of(items.map(item => unicode.name_key(item.name)))
  if names.size < items.size or names.has("") {
    fail BadFile { reason: "each item needs a name of its own" }
  }

  if Set.of(items.map(item => item.id)).size < items.size {
    fail BadFile { reason: "two items have the same id" }
  }

  if Set.of(exchanges.map(exchange => exchange.id)).size < exchanges.size {
    fail BadFile { reason: "two exchanges have the same id" }
  }

  economy
}

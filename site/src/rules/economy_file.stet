// An economy as a JSON file, which may have been written by hand or by a game's own tools.
import json { Json }
import unicode
import ./economy { Economy, Item }
import ./exchange { Exchange }

pub data BadFile { reason: Text }

pub fn write(economy: Economy) -> Text { json.pretty(json.encode(economy)) }

// An Economy would refuse a repeated id without saying why, so a file is first read as this.
data Contents { items: List<Item>, exchanges: List<Exchange> }

Contents is Json

// The reading is strict, so that a misspelled "daily_limit" isn't taken for no limit.
fn decode<T: Json + Owned>(text: Str) -> T fails BadFile {
  json.decode_strict<T>(text) catch error { fail BadFile { reason: "{error}" } }
}

pub fn parse(text: Str) -> Economy fails BadFile {
  Contents { items, exchanges } = decode<Contents>(text)
  names = Set.of(items.map(item => unicode.name_key(item.name)))
  if names.size < items.size or names.has("") {
    fail BadFile { reason: "each item needs a name of its own" }
  }

  if Set.of(items.map(item => item.id)).size < items.size {
    fail BadFile { reason: "two items have the same id" }
  }

  if Set.of(exchanges.map(exchange => exchange.id)).size < exchanges.size {
    fail BadFile { reason: "two exchanges have the same id" }
  }

  decode<Economy>(text)
}

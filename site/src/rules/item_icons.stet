// The icons that are offered for items, each with the words that suggest it.
import unicode
import ./economy { plain_icon }

pub const choices: [(Str, Str)] = [
  ("🪙", "gold coin money"),
  ("💎", "gem diamond crystal"),
  ("⚡", "energy stamina"),
  ("⭐", "star xp"),
  ("🎟️", "ticket token pass"),
  ("🗝️", "key"),
  ("🪨", "stone ore rock coal"),
  ("🪵", "wood log plank"),
  ("🔩", "bar ingot nail"),
  ("🧵", "thread cloth silk"),
  ("🌿", "herb leaf"),
  ("🌱", "seed"),
  ("🌾", "wheat grain flour"),
  ("🍄", "mushroom"),
  ("🍎", "apple fruit"),
  ("🍞", "bread loaf"),
  ("🐟", "fish"),
  ("🥚", "egg"),
  ("🧪", "potion elixir"),
  ("🫙", "jar bottle vial"),
  ("✨", "dust essence"),
  ("📜", "scroll"),
  ("🗡️", "sword dagger blade"),
  ("🛡️", "shield armor"),
  ("🏹", "bow arrow"),
  ("🔨", "hammer tool"),
  ("💍", "ring"),
  ("🪶", "feather"),
  ("🐉", "dragon"),
  ("📦", "box crate chest"),
]

// The last word that's known decides, since a "gold ring" is a ring.
pub fn guess(name: Str) -> Text {
  lower = unicode.lower(name)
  for word in reverse unicode.words(lower) {
    for (icon, words) in choices {
      if words.split(' ').any(known => word == known or word == "{known}s") { return icon }
    }
  }

  plain_icon
}

expect [guess("Gold Rings"), guess("Potion of haste"), guess("String")] == ["💍", "🧪", "📦"]

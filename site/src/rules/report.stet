// All that the page says about free profit: the short loops, and what the whole game's check adds.
import ./economy { Economy }
import ./exchange { Limit }
import ./leak { Leak }
import ./long_search
import ./prices { Clearance, has_no_free_profit }
import ./search { Effort, Findings }

pub data Report {
  leaks: List<Leak> = [],
  // Every loop of up to this many exchanges has been looked for.
  searched: Int = 0,
  // So has every loop of the chosen length, and any that's left out uses a listed loop's payout.
  is_complete: Bool = false,
  clearance: Clearance? = none,
}

// Whether the page may say "No free profit found".
pub fn Report.is_all_clear(self, economy: Economy) -> Bool {
  claim result == (@rules_out_loops(economy) and economy.unlimited_gifts().size == 0)

  // There's no all clear while any exchanges, however many, can make a free profit.
  claim if result { has_no_free_profit(economy.exchanges) }

  // Nor while a player can take a free reward without end.
  claim if result {
    every it in economy.exchanges {
      it.kind != :reward or it.pays.size > 0 or it.daily_limit is not none or it.is_once_only
    }
  }

  @rules_out_loops(economy) and economy.unlimited_gifts().is_empty()
}

pub fn Report.rules_out_loops(self, economy: Economy) -> Bool {
  claim result
    == (@clearance is some(it) and it.exchanges == economy.exchanges and @leaks.size == 0)

  @clearance is some(it) and it.exchanges == economy.exchanges and @leaks.is_empty()
}

// Loops that nothing limits come first, those that pay once come last, and otherwise the shorter
// ones lead. The long loops don't depend on `longest`, so that a longer search never finds less,
// unless it fills the list.
pub fn check(economy: Economy, longest: Int, effort: Effort = Effort {}) -> Report {
  // A loop is replayed with the prices and limits that were entered.
  claim every it in result.leaks { it.is_made_of(economy.exchanges) }

  long = long_search.find_loops(economy, effort: effort)
  if long.clearance is some(clearance) {
    return Report { searched: longest, is_complete: true, clearance }
  }

  short = short_loops(economy, longest, effort)
  known = short.leaks.map(it => it.ids())
  waiting = long.leaks.filter(it => not known.has(it.ids())).sorted_by(it => it is :unplanned(_, _))
  var leaks = copy short.leaks
  var is_complete = short.is_complete(longest) and long.is_settled

  // A loop takes no room from a worse kind of leak.
  var room = effort.max_loops
  for limit in Limit.all {
    // A game's story quests alone could fill the list, so short loops that pay once take no room.
    if limit != :once_only { room -= short.leaks.count(it => it.limit() == limit) }
    for leak in waiting {
      if leak.limit() != limit { continue }
      if room > 0 { leaks.push(leak) } else { is_complete = false }
      room -= 1
    }
  }

  Report { leaks: leaks.sorted_by(place_in_list), searched: short.searched, is_complete }
}

// Cards go worst first, and then shortest first. Warnings follow, in the order that they came in.
fn place_in_list(leak: Leak) -> (Int, Int) {
  :planned(plan) = leak else return (Limit.all.size, 0)
  (Int(leak.limit()), plan.found.steps.size)
}

// The loops that can be repeated get a search of their own, so that a game's story quests take none
// of its room or its work.
fn short_loops(economy: Economy, longest: Int, effort: Effort) -> Findings {
  claim every it in result.leaks { it.is_made_of(economy.exchanges) }

  all = search.find_loops(economy, longest, effort: effort)
  if not economy.has_once_only() { return all }
  repeatable = search.find_loops(economy.without_once_only(), longest, effort: effort)
  Findings {
    leaks: repeatable.leaks + all.leaks.filter(it => it.limit() == :once_only),
    searched: min(repeatable.searched, all.searched),
  }
}

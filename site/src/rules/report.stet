// All that the page says about free profit. The search (search.stet) finds the short loops, the
// whole game's check (long_search.stet) finds others or clears the game, and listing.stet decides
// which of them are listed.
import ./economy { Economy }
import ./leak { Leak }
import ./listing
import ./prices { Clearance, has_no_free_profit }
import ./search { Effort }

pub data Report {
  leaks: List<Leak> = [],  // These are in the order that the page lists them.
  // Every loop of up to this many exchanges has been looked for.
  searched: Int = 0,
  // So has every loop of the chosen length, and any that's left out uses a listed loop's payout.
  is_complete: Bool = false,
  clearance: Clearance? = none,
}

// Whether the page may say "No free profit found".
pub fn Report.is_all_clear(self, economy: Economy) -> Bool {
  claim result == (@rules_out_loops(economy) and economy.unlimited_gifts().size == 0)

  // There's no all clear while any exchanges, however many, can make a free profit.
  claim if result { has_no_free_profit(economy.exchanges) }

  // Nor while a player can take a free reward without end.
  claim if result {
    every it in economy.exchanges {
      it.kind != :reward or it.pays.size > 0 or it.daily_limit is not none or it.is_once_only
    }
  }

  @rules_out_loops(economy) and economy.unlimited_gifts().is_empty()
}

pub fn Report.rules_out_loops(self, economy: Economy) -> Bool {
  claim result
    == (@clearance is some(it) and it.exchanges == economy.exchanges and @leaks.size == 0)

  @clearance is some(it) and it.exchanges == economy.exchanges and @leaks.is_empty()
}

// The long loops don't depend on `longest`, so that a longer search never finds less, unless it
// fills the list.
pub fn check(economy: Economy, longest: Int, effort: Effort = Effort {}) -> Report {
  // A loop is replayed with the prices and limits that were entered.
  claim every it in result.leaks { it.is_made_of(economy.exchanges) }

  long = listing.long_loops(economy, effort: effort)
  if long.clearance is some(clearance) {
    return Report { searched: longest, is_complete: true, clearance }
  }

  short = listing.short_loops(economy, longest, effort)
  listed = listing.merge(short.leaks, long.leaks, effort.max_loops)
  is_complete = short.is_complete(longest) and long.is_settled and not listed.is_cut_short
  Report { leaks: listed.leaks, searched: short.searched, is_complete }
}

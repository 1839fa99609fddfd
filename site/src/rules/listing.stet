// Which loops get listed. Room and work are limited, and the whole game's check passes over a loop
// that uses a found loop's payout, so one loop can hide another. The rule for that is:
//
//   A milder leak never hides a worse one.
//
// `Limit` ranks them. A designer may let a daily loop stand, and can't close a story quest, so she
// might never see what those hid. The two searches know nothing of this rule. The functions here
// keep it, by what they give each search, and by how they share out the list.
import ./economy { Economy }
import ./exchange { Limit }
import ./leak { Leak }
import ./long_search { LongFindings }
import ./search { Effort, Findings }

// The loops that can be repeated get a search of their own, so that once-only loops take none of
// its room or its work.
pub fn short_loops(economy: Economy, longest: Int, effort: Effort) -> Findings {
  claim every it in result.leaks { it.is_made_of(economy.exchanges) }

  all = search.find_loops(economy, longest, effort: effort)
  if not economy.has_once_only() { return all }
  repeatable = search.find_loops(economy.without_once_only(), longest, effort: effort)
  Findings {
    leaks: repeatable.leaks + all.leaks.filter(it => it.limit() == :once_only),
    searched: min(repeatable.searched, all.searched),
  }
}

// The whole game's check. Once-only exchanges join it last. If it finds a daily loop, the exchanges
// without limit get a second look, with fresh room and work, and with that loop's payouts back in.
pub fn long_loops(economy: Economy, effort: Effort = Effort {}) -> LongFindings {
  claim every it in result.leaks { it.is_made_of(economy.exchanges) }

  candidates = search.candidates(economy)
  repeatable = candidates.filter(it => not it.is_once_only)
  once_only = candidates.filter(it => it.is_once_only)
  first = long_search.find_loops(economy, repeatable, effort, joining_last: once_only)
  if not first.leaks.any(it => it.limit() == :daily) { return first }

  taken = first.leaks.filter(it => it.limit() == :no_limit).flat_map(it => it.payouts())
  unlimited = candidates.filter(it => it.is_unlimited() and not taken.has(it.id))
  second = long_search.find_loops(economy, unlimited, effort)
  LongFindings {
    leaks: first.leaks + second.leaks,
    is_settled: first.is_settled and second.is_settled,
  }
}

// It's cut short if some of the long loops had no room.
pub data Listing { leaks: List<Leak>, is_cut_short: Bool }

// Every short loop is listed. The long ones queue for the room that's left, worst first.
pub fn merge(short: [Leak], long: [Leak], room: Int) -> Listing {
  claim every it in result.leaks { short.has(it) or long.has(it) }

  known = short.map(it => it.ids())
  queue = long.filter(it => not known.has(it.ids())).sorted_by(place_in_queue)
  var leaks: List<Leak> = short
  for ahead, leak in queue {
    if ahead + short.count(it => takes_room_from(it.limit(), leak.limit())) < room {
      leaks.push(leak)
    }
  }

  is_cut_short = leaks.size < short.size + queue.size
  leaks.sort_by(place_in_list)
  Listing { leaks, is_cut_short }
}

// Whether a short loop counts against a long one's room. A game's story quests alone could fill the
// list, so those that pay once never do.
fn takes_room_from(short: Limit, long: Limit) -> Bool {
  short != :once_only and short.rank() <= long.rank()
}

fn place_in_queue(leak: Leak) -> (Int, Bool) { (leak.limit().rank(), leak is :unplanned(_, _)) }

// Cards go worst first, and then shortest first. Warnings follow, in the order that they came in.
fn place_in_list(leak: Leak) -> (Int, Int) {
  :planned(plan) = leak else return (Limit.all.size, 0)
  (leak.limit().rank(), plan.round.steps.size)
}

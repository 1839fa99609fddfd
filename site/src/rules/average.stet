// What a limited loop pays in the long run, to a player who keeps leftovers from day to day. The
// figures are exact, and can outgrow an Int.
import big { Integer }
import ./exchange { Exchange, ItemId }
import ./replay { Step }

// A player can gain this much every so many days.
pub type Average { pub readonly gain: Integer, pub readonly days: Integer }
  claim @days.value() > 0

// An exchange, and how often it's done over all of the days.
pub data Run { exchange: Exchange, batches: Integer }

pub fn Run.of(step: Step) -> Run {
  Run { exchange: step.exchange, batches: Integer.from_int(step.batches) }
}

pub spec fn net_in(runs: [Run], item: ItemId) -> Int {
  runs.sum(
    run => run.batches.value()
      * ((run.exchange.gets.get(item) else 0) - (run.exchange.pays.get(item) else 0))
  )
}

// The runs keep within the limits of that many days, and end with less of nothing.
pub spec fn can_be_kept_up(runs: [Run], days: Int) -> Bool {
  days > 0
    and (every run in runs { run.batches.value() >= 0 })
    and (every run in runs {
      if run.exchange.daily_limit is some(limit) { run.batches.value() <= limit * days }
    })
    and (every item: ItemId { net_in(runs, item) >= 0 })
}

// The page has no other way to get an Average.
pub fn Average.check(runs: [Run], days: Integer, prize: ItemId) -> Average? {
  claim (result is not none) == can_be_kept_up(runs, days.value())
  claim if result is some(average) {
    average.gain.value() == net_in(runs, prize) and average.days.value() == days.value()
  }

  if days.sign() <= 0 or not runs.all(run => run.fits_in(days)) { return none }
  paid = runs.flat_map(run => run.exchange.pays.keys())
  if paid.first_where(item => net_of(runs, item).sign() < 0) is some(lost) {
    prove net_in(runs, lost) < 0
    return none
  }

  // An item that no run pays can't be lost.
  prove every item: ItemId {
    if every run in runs { not run.exchange.pays.has(item) } { net_in(runs, item) >= 0 }
  }

  Average { gain: net_of(runs, prize), days }
}

fn Run.fits_in(self, days: Integer) -> Bool {
  @batches.sign() >= 0
    and not (@exchange.daily_limit is some(limit) and @batches.compare(days.mul_int(limit)) > 0)
}

fn net_of(runs: [Run], item: ItemId) -> Integer {
  claim result.value() == net_in(runs, item)

  var net = Integer.from_int(0)
  for at, run in runs {
    invariant net.value() == net_in(runs[..at], item)

    change = run.exchange.change(item)
    if change != 0 { net = net.add(run.batches.mul_int(change)) }
  }

  net
}

// Whether this is more than `gain` every `days` days, by however little.
pub fn Average.is_above(self, gain: Int, days: Int) -> Bool {
  claim result == (@gain.value() * days > gain * @days.value())

  @gain.mul_int(days).compare(@days.mul_int(gain)) > 0
}

// A day's gain, in hundredths, rounded down.
pub fn Average.hundredths(self) -> Integer {
  claim result.value() * @days.value() <= 100 * @gain.value() < (result.value() + 1) * @days.value()

  @gain.mul_int(100).div_rem_floor(@days)?.quotient else panic("an average has some days")
}

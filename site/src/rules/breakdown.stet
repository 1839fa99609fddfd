// The figures that the page gives for an income, and for each exchange that it comes from.
import big { Integer }
import ./average { Average, Run }
import ./earnings { Earnings }
import ./exchange { Exchange }
import ./prices

// An amount a day, as its sign and its size in hundredths, rounded toward zero.
pub data PerDay { sign: Int, hundredths: Integer }

spec fn is_rounding_of(figure: PerDay, amount: Int, days: Int) -> Bool {
  size = max(amount, -amount)
  figure.sign == (if amount > 0 { 1 } else if amount < 0 { -1 } else { 0 })
    and figure.hundredths.value() * days <= 100 * size < (figure.hundredths.value() + 1) * days
}

pub fn PerDay.of(amount: Integer, days: Integer) -> PerDay {
  proved require days.value() > 0
  claim is_rounding_of(result, amount.value(), days.value())

  division = amount.abs().mul_int(100).div_rem_floor(days) else panic("there are some days")
  PerDay { sign: amount.sign(), hundredths: division.quotient }
}

// It's worked out before either figure is rounded.
pub fn difference(after: Average, before: Average) -> PerDay {
  claim is_rounding_of(
    result,
    after.gain.value() * before.days.value() - before.gain.value() * after.days.value(),
    after.days.value() * before.days.value(),
  )

  PerDay.of(
    after.gain.mul(before.days).sub(before.gain.mul(after.days)),
    after.days.mul(before.days),
  )
}

// `change` is how much of the item it gives, or else takes.
pub data Line { exchange: Exchange, batches: PerDay, change: PerDay, is_at_limit: Bool }

fn line_of(run: Run, earnings: Earnings) -> Line {
  spec done = run.batches.value()
  spec days = earnings.average.days.value()
  claim result.exchange == run.exchange and is_rounding_of(result.batches, done, days)
  claim is_rounding_of(result.change, done * prices.net_of(run.exchange, earnings.item), days)
  claim result.is_at_limit == (run.exchange.daily_limit is some(limit) and done == limit * days)

  period = earnings.average.days
  Line {
    exchange: run.exchange,
    batches: PerDay.of(run.batches, period),
    change: PerDay.of(run.batches.mul_int(run.exchange.change(earnings.item)), period),
    is_at_limit: run.exchange.daily_limit is some(most)
      and run.batches.compare(period.mul_int(most)) == 0,
  }
}

// A line for each exchange that's used. Those that give the item come first, from the largest, then
// those that take it, and then the rest.
pub fn lines(earnings: Earnings) -> List<Line> {
  var used = earnings.runs
    .filter(run => not run.batches.is_zero())
    .map(run => (run.batches.mul_int(run.exchange.change(earnings.item)), line_of(run, earnings)))

  used.sort_with((a, b) => not a.0.is_zero() and (b.0.is_zero() or a.0.compare(b.0) > 0))
  used.map(((_, line)) => line)
}

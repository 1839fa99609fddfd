// How a loop is put into words, on its card and when it's open.
import ../project
import ../rules/exchange { ItemId }
import ../rules/planning { Plan }
import ../rules/profit { Loop, Pace }
import ../rules/replay { Step, Total }
import ./chips { name_of }
import ./words { listed, signed, two_decimals }

const max_headline_gains = 3

pub fn headline(plan: Plan) -> Text {
  hedge = if plan.may_pay_more { "At least " } else { "" }
  "{hedge}{main_gains_text(plan.round, plan.prize)} {pace_text(plan.round.pace)}"
}

// This names every gain, however many there are.
pub fn gains_text(round: Loop, prize: ItemId) -> Text {
  listed(prize_first(round, prize).map(gain_text))
}

// Of too many gains, this names only the prize and the currencies, and counts the rest.
fn main_gains_text(round: Loop, prize: ItemId) -> Text {
  gains = prize_first(round, prize)
  if gains.size <= max_headline_gains { return listed(gains.map(gain_text)) }
  var parts = gains.filter(it => it.item == prize or is_currency(it.item)).map(gain_text)
  rest = gains.size - parts.size
  if rest > 0 { parts.push(rest.with_noun("other item", "other items")) }
  listed(parts)
}

fn prize_first(round: Loop, prize: ItemId) -> List<Total> {
  round.gains().sorted_by(gain => gain.item != prize)
}

fn gain_text(gain: Total) -> Text { "{signed(gain.net())} {name_of(gain.item)}" }

fn is_currency(id: ItemId) -> Bool { project.game.item(id) is some(item) and item.is_currency }

fn pace_text(pace: Pace) -> Text {
  match pace {
    :endless => "a round, without limit"
    :every(1) => "a day"
    :every(days) => "every {days.with_commas()} days"
    :once(1) => "in all, once only"
    :once(days) => "over {days.with_commas()} days, once only"
  }
}

pub fn explain_pace(plan: Plan) -> Text {
  match plan.round.pace {
    :once(_) if plan.may_pay_more => "A player can only go round this once. The best round couldn't be settled, so it may pay more."
    :once(_) => "A player can only go round this once. This is the most {name_of(plan.prize)} that these exchanges can ever make."
    _ if plan.may_pay_more => "These batches keep to the daily limits, and carry no leftovers. The best day couldn't be settled, so it may pay more."
    :endless => "No daily limit touches this loop, so a player can go round it for ever."
    :every(1) => "This is the most {name_of(plan.prize)} that these exchanges can make within one day's limits, if a player carries no leftovers from day to day."
    :every(_) => "One day's limits are too tight for a profit, but a patient player can spread a round out. This carries no leftovers from round to round."
  }
}

// A long loop is told from the others by where it ends.
pub fn route(plan: Plan) -> Text {
  names = plan.round.steps.map(step => step.exchange.name)
  if not plan.is_long() { return names.join(" → ") }
  "{names.size} exchanges: {names[0]} → … → {names[names.size - 3..].join(" → ")}"
}

pub fn stake_text(steps: [Step]) -> Text {
  needs = replay.items_in(steps).filter_map(item => {
    count = replay.stake(steps, item)
    if count > 0 { some("{count.with_commas()} {name_of(item)}") } else { none }
  })

  if needs.is_empty() { "nothing" } else { listed(needs) }
}

pub view LongRun(plan: Plan) {
  average = plan.average else return

  <span class="average">
    "Keeping leftovers, a player can average "
    <strong>"{two_decimals(average.hundredths())} {name_of(plan.prize)} a day"</strong>
    "."
  </span>
}

pub view Origin(plan: Plan) {
  if plan.round.steps.any(step => step.exchange.is_new) {
    <span class="badge primary">"Uses the update"</span>
  } else {
    <span class="badge">"Already live"</span>
  }
}

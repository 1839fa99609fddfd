// One loop, replayed step by step.
import icons { Icon }
import ../advice
import ../audit
import ../following
import ../rules/average { Run }
import ../rules/planning { Plan }
import ../rules/profit { Pace }
import ./chips { name_of }
import ./fix_list { FixList }
import ./ring { Ring }
import ./smallest_round { SmallestRound }
import ./step_list { StepList }
import ./totals { Totals, gains_text }
import ./words { listed, two_decimals }

fn pace_text(pace: Pace) -> Text {
  match pace {
    :endless => "a round, without limit"
    :every(1) => "a day"
    :every(days) => "every {days.with_commas()} days"
    :once(1) => "in all, once only"
    :once(days) => "over {days.with_commas()} days, once only"
  }
}

pub fn headline(plan: Plan) -> Text {
  hedge = if plan.may_pay_more { "At least " } else { "" }
  "{hedge}{gains_text(plan.round, plan.prize, most: 3)} {pace_text(plan.round.pace)}"
}

fn explain_pace(plan: Plan) -> Text {
  match plan.round.pace {
    :once(_) if plan.may_pay_more => "A player can only go round this once. The best round couldn't be settled, so it may pay more."
    :once(_) => "A player can only go round this once. This is the most {name_of(plan.prize)} that these exchanges can ever make."
    _ if plan.may_pay_more => "These batches keep to the daily limits, and carry no leftovers. The best day couldn't be settled, so it may pay more."
    :endless => "No daily limit touches this loop, so a player can go round it for ever."
    :every(1) => "This is the most {name_of(plan.prize)} that these exchanges can make within one day's limits, if a player carries no leftovers from day to day."
    :every(_) => "One day's limits are too tight for a profit, but a patient player can spread a round out. This carries no leftovers from round to round."
  }
}

pub view LongRun(plan: Plan) {
  average = plan.average else return

  <span class="average">
    "Keeping leftovers, a player can average "
    <strong>"{two_decimals(average.hundredths())} {name_of(plan.prize)} a day"</strong>
    "."
  </span>
}

pub view Origin(plan: Plan) {
  if plan.round.steps.any(step => step.exchange.is_new) {
    <span class="badge primary">"Uses the update"</span>
  } else {
    <span class="badge">"Already live"</span>
  }
}

pub view LoopDetail(plan: Plan) {
  task ask_for_advice {
    restart on plan

    advice.open(plan)
  }

  <article class="detail" id="loop">
    <header class="row">
      <hgroup><h2>{headline(plan)}</h2><p>{explain_pace(plan)}</p><LongRun plan={plan}/></hgroup>
      <button
        class="end"
        disabled={audit.is_searching}
        on.click={following.replay(plan.round.steps, plan.prize)}
      >
        <Icon name={icons.footprints}/>"Replay in the tally"
      </button>
    </header>
    <div class="parts" class.long={plan.is_long()}>
      // A ring has no room for more steps' names, least of all on a phone.
      if not plan.is_long() { <Ring key={plan.round.ids()} plan={plan}/> }
      <section class="stack replay">
        <h3 class="eyebrow muted">"The replay"</h3>
        <StepList runs={plan.round.steps.map(Run.of)}/>
        <div class="stack">
          <Totals steps={plan.round.steps}/>
          <SharedLimits plan={plan}/>
          if plan.round.steps.any(step => step.exchange.pays.is_empty()) {
            reward = if plan.round.pace is :once(_) {
              "reward"
            } else {
              "reward with a daily limit"
            }
            <p class="alert">
              "This costs nothing. Give it a price, or make it a {reward} if it's meant to be free."
            </p>
          }
        </div>
      </section>
      <SmallestRound plan={plan}/>
      <FixList plan={plan}/>
    </div>
  </article>
}

view SharedLimits(plan: Plan) {
  live loops = audit.last_plans.map(it => it.round.ids())
  live shared = plan.round.steps.filter(step => {
    not step.exchange.is_unlimited() and @loops.count(ids => ids.has(step.exchange.id)) > 1
  })

  if not @shared.is_empty() {
    <p class="alert">
      "Other loops share the limit on {listed(@shared.map(step => step.exchange.name))}, so their gains may not add up."
    </p>
  }
}

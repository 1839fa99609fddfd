// One loop, replayed step by step.
import icons { Icon }
import ../advice
import ../audit
import ../following
import ../rules/average { Run }
import ../rules/planning { Plan }
import ./fix_list { FixList }
import ./loop_words { LongRun, explain_pace, headline }
import ./ring { Ring }
import ./smallest_round { SmallestRound }
import ./step_list { StepList }
import ./totals { Totals }
import ./words { listed }

pub view LoopDetail(plan: Plan) {
  task ask_for_advice {
    restart on plan

    advice.open(plan)
  }

  <article class="detail" id="loop">
    <header class="row">
      <hgroup><h2>{headline(plan)}</h2><p>{explain_pace(plan)}</p><LongRun plan={plan}/></hgroup>
      <button
        class="end"
        disabled={audit.is_searching}
        on.click={following.replay(plan.round.steps, plan.prize)}
      >
        <Icon name={icons.footprints}/>"Replay in the tally"
      </button>
    </header>
    <div class="parts" class.long={plan.is_long()}>
      // A ring has no room for more steps' names, least of all on a phone.
      if not plan.is_long() { <Ring key={plan.round.ids()} plan={plan}/> }
      <section class="stack replay">
        <h3 class="eyebrow muted">"The replay"</h3>
        <StepList runs={plan.round.steps.map(Run.of)}/>
        <div class="stack">
          <Totals steps={plan.round.steps}/>
          <SharedLimits plan={plan}/>
          if plan.round.steps.any(step => step.exchange.pays.is_empty()) {
            reward = if plan.round.pace is :once(_) {
              "reward"
            } else {
              "reward with a daily limit"
            }
            <p class="alert">
              "This costs nothing. Give it a price, or make it a {reward} if it's meant to be free."
            </p>
          }
        </div>
      </section>
      <SmallestRound plan={plan}/>
      <FixList plan={plan}/>
    </div>
  </article>
}

view SharedLimits(plan: Plan) {
  live loops = audit.last_plans.map(it => it.round.ids())
  live shared = plan.round.steps.filter(step => {
    not step.exchange.is_unlimited() and @loops.count(ids => ids.has(step.exchange.id)) > 1
  })

  if not @shared.is_empty() {
    <p class="alert">
      "Other loops share the limit on {listed(@shared.map(step => step.exchange.name))}, so their gains may not add up."
    </p>
  }
}

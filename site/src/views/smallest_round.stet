// The smallest round that pays, for a loop whose replay is larger.
import ../advice
import ../rules/planning { Plan }
import ./loop_words { gains_text, stake_text }
import ./words { listed }

pub view SmallestRound(plan: Plan) {
  live answer = advice.smaller_round_for(plan)

  <section class="smallest" aria-busy={@answer is none}>
    if @answer is some(:found(round)) {
      steps = round.steps.map(step => "{step.batches.with_commas()} × {step.exchange.name}")
      <h3 class="eyebrow muted">"The smallest round that pays"</h3>
      <p>
        if plan.is_long() { "These batches, for " } else { "{listed(steps)}, for " }
        <strong>{gains_text(round, plan.prize)}</strong>
        ". A player needs "
        <strong>{stake_text(round.steps)}</strong>
        " to start with."
        if round.pace.days() is some(days) and days > 1 { " It takes {days.with_commas()} days." }
      </p>
      if plan.is_long() {
        <ol>
          for i, step in steps key i { <li>{step}</li> }
        </ol>
      }
    } else if @answer is some(:unsettled) {
      <p>"A smaller round may pay. The one with the fewest batches couldn't be settled."</p>
    }
  </section>
}

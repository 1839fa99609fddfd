// The open loop's fixes and smallest round. Either can take seconds, so they're worked out on
// another core, and kept while the designer looks at other screens and loops.
import ./audit
import ./off_page
import ./rules/fixes { Suggestions }
import ./rules/planning { Plan }
import ./rules/smaller_round { SmallerRound }

var opened: Plan? = none

// A short loop's fixes take no time, so they aren't waited for.
live opened_if_long: Plan? = if @opened is some(plan) and plan.is_long() { plan } else { none }
live known_fixes = kept_answers(@opened_if_long, Question { work_out: fixes.suggest(_) })
live known_rounds = kept_answers(@opened, Question { work_out: smaller_round.find(_) })

pub fn open(plan: Plan) { @opened = plan }

// These are none until they've been worked out.
pub fn fixes_for(plan: Plan) -> Suggestions? {
  if plan.is_long() { @known_fixes.answer_for(plan) } else { fixes.suggest(plan) }
}

pub fn smaller_round_for(plan: Plan) -> SmallerRound? { @known_rounds.answer_for(plan) }

// A function has to be in a record to be sent to another core.
data Question<T> { work_out: fn(Plan) -> T }

// Works out an answer for the loop that's `wanted`, and keeps it while that loop is listed.
helper kept_answers<T: Owned + Copy>(wanted: Plan?, question: Question<T>) {
  var known = List<(Plan, T)>()

  pub fn answer_for(plan: Plan) -> T? { @known.first_where(it => it.0 == plan)?.1 }

  task look_for_answer {
    restart on wanted

    plan = copy wanted else return
    if answer_for(plan) is not none { return }
    work_out = question.work_out
    answer = await off_page.run(() => work_out(plan))
    @known.retain(it => audit.last_plans.has(it.0))
    @known.push((plan, answer))
  }
}

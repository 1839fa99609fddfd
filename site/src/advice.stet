// The open loop's fixes and smallest round. Either can take seconds, so they're worked out on
// another core, and kept while the designer looks at other screens and loops.
import worker
import ./audit
import ./rules/fixes { Suggestions }
import ./rules/planning { Plan }
import ./rules/smaller_round { SmallerRound }

var opened: Plan? = none
var known_fixes = List<(Plan, Suggestions)>()
var known_rounds = List<(Plan, SmallerRound)>()

pub fn open(plan: Plan) { @opened = plan }

// These are none until they've been worked out. A short loop's fixes take no time.
pub fn fixes_for(plan: Plan) -> Suggestions? {
  if not plan.is_long() { return fixes.suggest(plan) }
  @known_fixes.first_where(it => it.0 == plan)?.1
}

pub fn round_for(plan: Plan) -> SmallerRound? { @known_rounds.first_where(it => it.0 == plan)?.1 }

task look_for_fixes {
  restart on @opened

  plan = copy @opened else return
  if not plan.is_long() or fixes_for(plan) is not none { return }
  found = await worker.run(() => fixes.suggest(plan))
  @known_fixes.retain(it => audit.last_plans.has(it.0))
  @known_fixes.push((plan, found else fixes.suggest(plan)))
}

task look_for_round {
  restart on @opened

  plan = copy @opened else return
  if round_for(plan) is not none { return }
  found = await worker.run(() => smaller_round.find(plan))
  @known_rounds.retain(it => audit.last_plans.has(it.0))
  @known_rounds.push((plan, found else smaller_round.find(plan)))
}

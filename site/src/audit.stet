// Checks the economy again after each change.
import ./off_page
import ./project
import ./rules/dead_ends { DeadEnd }
import ./rules/economy { Economy }
import ./rules/exchange { ExchangeId, ItemId }
import ./rules/leak { plans_of }
import ./rules/planning { Plan }
import ./rules/report { Report }

// This may be for an earlier game. It keeps the list of loops in place, dimmed, during a search.
pub var last_report = Report {}

// What `last_report` is the answer to.
var searched_for: (Economy, Int)? = none
var chosen = List<ExchangeId>()

pub live is_searching = @searched_for != some((project.game, Int(project.longest)))
pub live last_plans = plans_of(@last_report.leaks)

// These are only ever about the game as it is now, so they're empty during a search.
pub live report = if @is_searching { Report {} } else { @last_report }
pub live plans: List<Plan> = if @is_searching { [] } else { @last_plans }
pub live is_complete = @report.is_complete
pub live has_no_loop = @report.rules_out_loops(project.game)
pub live is_all_clear = @report.is_all_clear(project.game)

pub live unlimited_gifts = project.game.unlimited_gifts()
pub live dead_end_of: Map<ItemId, DeadEnd> = dead_ends.by_item(project.game)

// The loop that's open. If a change closes it, the first of the others takes its place.
pub live shown: Plan? =
  @last_plans.first_where(it => it.round.ids() == @chosen) else @last_plans.first()

pub fn choose(plan: Plan) { @chosen = plan.round.ids() }

pub fn loop_through(id: ExchangeId) -> Plan? {
  @plans.first_where(plan => plan.round.steps.any(step => step.exchange.id == id))
}

task keep_searching {
  restart on project.game, project.longest

  (game, longest) = (copy project.game, Int(project.longest))
  @last_report = await off_page.run(() => report.check(game, longest))
  @searched_for = (game, longest)
}

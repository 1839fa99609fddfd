// Searches for loops again after each change, on another core, so that the page never waits.
import worker
import ./project
import ./rules/economy { Economy }
import ./rules/exchange { ExchangeId }
import ./rules/planning { Plan }
import ./rules/search { Findings }

pub var findings = Findings {}

// What `findings` is the answer to.
var searched_for: (Economy, Int)? = none
var chosen = List<ExchangeId>()

pub live is_searching = @searched_for != some((project.game, Int(project.longest)))
pub live is_complete = @findings.searched >= project.longest

// The loop that's open. If a change closes it, the first of the others takes its place.
pub live shown: Plan? =
  @findings.plans.first_where(it => it.found.ids() == @chosen) else @findings.plans.first()

pub fn choose(plan: Plan) { @chosen = plan.found.ids() }

task keep_searching {
  restart on project.game, project.longest

  (game, longest) = (copy project.game, Int(project.longest))

  // A browser that can't start the worker does the search here.
  answer = await worker.run(() => search.find_loops(game, longest))
  @findings = answer else search.find_loops(game, longest)
  @searched_for = (game, longest)
}

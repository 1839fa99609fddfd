// The changes that would close a loop, each with a button that makes it.
import widgets/toasts
import ../advice
import ../audit
import ../project
import ../rules/fixes { Fix }
import ../rules/planning { Plan }
import ./chips { name_of }

fn apply(fix: Fix, click: PointerEvent) {
  // By the second half of a double click, the next loop's button may be under the pointer.
  if click.click_count > 1 { return }

  verb = if fix.lever == :charge_more { "costs" } else { "gives" }
  toasts.show(
    "{fix.exchange.name} now {verb} {fix.to.with_commas()} {name_of(fix.item)}.",
    kind: :success,
  )
  project.change(it => it.economy.put_exchange(fix.exchange))
}

pub view FixList(plan: Plan) {
  if advice.fixes_for(plan) is some(found) {
    <Fixes suggested={found.fixes}/>
    if not found.is_complete {
      <p class="fixes alert">
        "There was too much work to look for a fix to every step. "
        if found.fixes.is_empty() {
          "No change that would close it was found, but there may be one."
        } else {
          "There may be others."
        }
      </p>
    }
  } else {
    <p class="fixes" aria-busy="true">"Looking for changes that would close it…"</p>
  }
}

view Fixes(suggested: [Fix]) {
  if not suggested.is_empty() {
    <section class="fixes">
      <h3 class="eyebrow muted">"Any one of these would close it"</h3>
      <ul tabindex="-1">
        for fix in suggested key fix.exchange.id {
          verb = if fix.lever == :charge_more { "Charge" } else { "Give" }
          <li>
            <b>{fix.exchange.name}</b>
            <p>
              "{verb} "
              <strong>"{fix.to.with_commas()} {name_of(fix.item)}"</strong>
              ", not {fix.from.with_commas()}."
            </p>
            <button
              class="small"
              aria-label="Apply to {fix.exchange.name}"
              disabled={audit.is_searching}
              on.click={apply(fix, event)}
            >
              "Apply"
            </button>
          </li>
        }
      </ul>
    </section>
  }
}

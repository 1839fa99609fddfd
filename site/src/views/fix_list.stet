// The changes that would close a loop, each with a button that makes it.
import widgets/toasts
import ../audit
import ../project
import ../rules/fixes { Fix }
import ../rules/planning { Plan }
import ./chips { name_of }

fn apply(fix: Fix, click: PointerEvent) {
  // By the second half of a double click, the next loop's button may be under the pointer.
  if click.click_count > 1 { return }

  verb = if fix.lever == :charge_more { "costs" } else { "gives" }
  toasts.show(
    "{fix.exchange.name} now {verb} {fix.to.with_commas()} {name_of(fix.item)}.",
    kind: :success,
  )
  project.change(it => it.economy.put_exchange(fix.exchange))
}

pub view FixList(plan: Plan) {
  live suggested = fixes.suggest(plan)

  if not @suggested.is_empty() {
    <section class="fixes">
      <h3 class="eyebrow muted">"Any one of these would close it"</h3>
      <ul tabindex="-1">
        for fix in @suggested key fix.exchange.id {
          verb = if fix.lever == :charge_more { "Charge" } else { "Give" }
          <li>
            <b>{fix.exchange.name}</b>
            <p>
              "{verb} "
              <strong>"{fix.to.with_commas()} {name_of(fix.item)}"</strong>
              ", not {fix.from.with_commas()}."
            </p>
            <button
              class="small"
              aria-label="Apply to {fix.exchange.name}"
              disabled={audit.is_searching}
              on.click={apply(fix, event)}
            >
              "Apply"
            </button>
          </li>
        }
      </ul>
    </section>
  }
}

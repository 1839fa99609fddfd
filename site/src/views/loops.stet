// The screen that lists the loops of free profit, with one of them open.
import icons { Icon }
import ../audit
import ../project
import ../rules/leak { unplanned_groups }
import ../rules/planning { Plan }
import ./chips { Terms }
import ./exchange_form { EditButton }
import ./loop_detail { LoopDetail }
import ./loop_words { LongRun, Origin, headline, route }
import ./words { listed }

pub view Loops() {
  <main class="loops" aria-busy={audit.is_searching}>
    <section class="found" aria-label="Loops found">
      <h1>"Free profit"</h1>
      <p class="muted">
        "Replaying each of these leaves a player with more of something, and less of nothing."
      </p>
      <label class="length">
        "Longest loop to look for"
        <select value={project.longest} on.change={project.change(it => it.longest = value)}>
          for size in 2..=project.max_length { <option value="{size}">"{size} exchanges"</option> }
        </select>
      </label>
      <p class="muted longer">
        "The whole game is checked for longer loops too."
        if not audit.last_report.leaks.is_empty() {
          " Those that share a listed loop's payout may be left out, so closing one may reveal another."
        }
      </p>
      if not audit.is_searching { <Caveats/> }
      if not audit.unlimited_gifts.is_empty() { <UnlimitedGifts/> }
      for i, plan in audit.last_plans key i { <LoopButton plan={plan}/> }
    </section>
    if audit.shown is some(plan) {
      <LoopDetail plan={plan}/>
    } else if audit.is_searching {
      <p class="empty">"Searching…"</p>
    } else if audit.is_all_clear {
      <div class="empty all-clear">
        <Icon name={icons.shield_check}/>
        <h2>"No free profit found"</h2>
        <p>"No loop leaves a player richer for free, at any length."</p>
      </div>
    } else if audit.has_no_loop {
      <p class="empty">
        "No loop of any length was found, but a free reward with no limit can still make a player as rich as they like."
      </p>
    }
  </main>
}

view UnlimitedGifts() {
  <div class="alert warning gifts">
    <p>
      "A free reward with no daily limit can be taken without end. If it's meant to be free, give it a limit."
    </p>
    <ul>
      for gift in audit.unlimited_gifts {
        <li>
          <div class="row"><b>{gift.name}</b><EditButton id={gift.id}/></div>
          <Terms exchange={gift}/>
        </li>
      }
    </ul>
  </div>
}

view Caveats() {
  if not audit.is_complete {
    <p class="alert warning">
      "There was too much to search. Some loops of more than {audit.report.searched.with_noun("exchange", "exchanges")} may be missing."
    </p>
  }
  for i, group in unplanned_groups(audit.report.leaks) key i {
    once_only = group.filter(it => it.is_once_only).map(it => it.name)
    <p class="alert warning unplayed">
      "Check {listed(group.map(it => it.name))}. Their rates add up to a profit, but "
      if once_only.is_empty() {
        "no round was found that's small enough to replay."
      } else {
        "no round of just these was found that does {listed(once_only)} only once."
      }
    </p>
  }
}

view LoopButton(plan: Plan) {
  <button
    class="plain loop"
    class.endless={plan.round.pace is :endless}
    aria-pressed={audit.shown == plan}
    on.click={
      audit.choose(plan)
      Window.scroll_to("loop")
    }
  >
    <b>{headline(plan)}</b>
    <LongRun plan={plan}/>
    <span class="muted">{route(plan)}</span>
    <Origin plan={plan}/>
  </button>
}

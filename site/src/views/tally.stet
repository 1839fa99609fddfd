// The running tally of the exchanges that have been followed.
import icons { Icon }
import extra/sortable { Sortable }
import ../following
import ../project
import ../rules/replay { Step }
import ../rules/trail { Stop, judge }
import ./chips { icon_of, name_of }
import ./totals { Totals }
import ./words { listed, signed }

pub view Tally() {
  <aside class="tally" id="tally" aria-label="Running tally" tabindex="-1">
    <header class="row">
      <h2>"Running tally"</h2>
      if not following.steps.is_empty() {
        <button class="ghost small end" on.click={following.clear()}>"Clear"</button>
      }
    </header>
    if following.steps.is_empty() {
      <div class="invitation">
        <Icon name={icons.footprints}/>
        <p><b>"Walk in a player's shoes."</b></p>
        <p class="muted">
          "Follow an exchange to do one batch of it and move on to what it gives. All that's paid and gained adds up here."
        </p>
      </div>
    } else {
      <Outcome steps={following.steps}/>
      <Totals steps={following.steps}/>
      <h3 class="eyebrow muted">"Steps and batches"</h3>
      <Sortable
        items={project.followed.stops}
        id={stop => stop.id}
        name={stop => stop_name(stop)}
        label="Steps"
        by_handle_only={true}
        class="stops"
        on.move={following.reorder(value)}
      >
        view row(stop) { <StopRow stop={stop}/> }
      </Sortable>
    }
  </aside>
}

// On a phone the tally is far down the page, so its net changes stay in view here.
pub view TallyStrip() {
  live changes = replay.tally(following.steps).filter(total => total.net() != 0)
  live days = replay.days_needed(following.steps)
  live overdone = overdone_warning(following.steps)

  if not following.steps.is_empty() {
    <button class="plain strip" on.click={Window.scroll_to("tally")}>
      <b>
        if @overdone is some(warning) {
          {warning}
        } else if @days == 1 {
          "Tally"
        } else {
          "Over {@days.with_commas()} days"
        }
      </b>
      for total in @changes {
        <span class={if total.net() > 0 { "gain" } else { "cost" }}>
          "{icon_of(total.item)} {signed(total.net())}"
        </span>
      }
    </button>
  }
}

fn stop_name(stop: Stop) -> Text { project.game.exchange(stop.exchange)?.name else "" }

view StopRow(stop: Stop) {
  live name = stop_name(stop)

  <div class="stop">
    <span>{@name}</span>
    <input
      type="number"
      min="1"
      aria-label="Batches of {@name}"
      value={stop.batches}
      on.change={following.set_batches(stop.id, value)}
    />
    <button
      class="ghost icon small"
      aria-label="Remove {@name}"
      on.click={following.remove(stop.id)}
    >
      <Icon name={icons.x}/>
    </button>
  </div>
}

view Outcome(steps: [Step]) {
  live verdict = judge(steps)
  live days = replay.days_needed(steps)

  <div class="outcome {@verdict.name}" role="status">
    <p>
      match @verdict {
        :free_profit => {
          <b>"Free profit. "</b> "More of something, and less of nothing."
        }
        :rewarded => { <b>"Ahead, "</b> "thanks to rewards that cost nothing." }
        :even => { <b>"Even. "</b> "Nothing is gained or lost." }
        :costly => { <b>"Not free. "</b> "The player is down {losses(steps)}." }
        :impossible => <b>"Not possible."</b>
      }
    </p>
    if overdone_warning(steps) is some(warning) {
      <p><b>{warning}</b></p>
    } else if @days > 1 {
      <p><b>"This takes {@days.with_commas()} days. "</b> "{overrun_limits(steps)}."</p>
    }
  </div>
}

fn losses(steps: [Step]) -> Text {
  lost = replay.tally(steps).filter(total => total.net() < 0)
  listed(lost.map(total => "{total.net().abs().with_commas()} {name_of(total.item)}"))
}

fn overdone_warning(steps: [Step]) -> Text? {
  names = Set.of(replay.overdone(steps).map(step => step.exchange.name)).keys()
  if names.is_empty() {
    none
  } else {
    "No player can do {listed(names, last_joint: "or")} more than once."
  }
}

fn overrun_limits(steps: [Step]) -> Text {
  var limits = Set<Text>()
  for step in steps {
    limit = step.exchange.daily_limit else continue
    if replay.batches_of(steps, step.exchange.id) > limit {
      limits.add("{step.exchange.name} is limited to {limit.with_commas()} a day")
    }
  }

  listed(limits.keys())
}

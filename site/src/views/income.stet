// The screen that says how much of an item a player can earn, with the update and without it.
import text_search
import widgets/combobox { Combobox }
import widgets/tabs
import ../off_page
import ../place
import ../project
import ../rules/breakdown { PerDay }
import ../rules/economy { Economy, Item }
import ../rules/entry { Entry }
import ../rules/exchange { ItemId }
import ../rules/income { Income, Incomes }
import ./exchange_form
import ./income_sources { Sources }
import ./words { per_day, signed_per_day }

table Version    | label: Str {
  with_update    | "With the update"
  without_update | "Without the update"
}

fn Version.income_in(self, incomes: Incomes) -> read Income {
  if self == :with_update { incomes.with_update } else { incomes.without_update }
}

pub view IncomeScreen() {
  <main class="flow">
    <header>
      <hgroup>
        <h1>"Income"</h1>
        <p>
          "The most of an item that a player can average per day, by every exchange and free reward. They keep leftovers, stay within the daily limits and end with less of nothing. They're assumed to have the stake and any tools."
        </p>
      </hgroup>
    </header>
    if place.centered is some(item) {
      <ItemChoice item={item}/>
      <Answer item={item}/>
    } else {
      <div class="empty">
        <p>
          "There are no items yet. First enter a recipe, a shop price or a reward. The items that it names are added with it."
        </p>
        <button class="primary" on.click={exchange_form.open(Entry {})}>"Add an exchange"</button>
      </div>
    }
  </main>
}

view ItemChoice(item: Item) {
  var typed: Text? = none

  // Enter picks the first match, so the shortest comes first. That's usually the item whose whole
  // name was typed. But matching ignores accents, so "Rosé" picks Rose if the game has both.
  live matches = if @typed is some(text) and not text.is_blank() {
    project.game.items
      .filter(it => text_search.contains(it.name, text))
      .sorted_by(it => it.name.size)
  } else {
    project.game.ranked_items()
  }

  <label class="choice">
    "Choose an item"
    <Combobox
      placeholder="Type its name"
      text={@typed else item.name}
      options={@matches}
      mode={:auto_highlight}
      no_options="No item has that name."
      on.input={@typed = value}
      on.blur={@typed = none}
      on.pick={
        @typed = none
        place.show_income(value.id)
      }
    >
      view row(option) {
        <span class="emoji" aria-hidden="true" data-icon={option.icon}></span>
        {option.name}
      }
    </Combobox>
  </label>
}

view Answer(item: Item) {
  var version = Version.with_update
  var last_answer: (Economy, ItemId, Incomes)? = none
  live incomes: Incomes? = if @last_answer is some((game, id, found))
      and id == item.id
      and game == project.game {
    found
  } else {
    none
  }

  task work_out {
    restart on project.game, item.id

    (game, id) = (copy project.game, item.id)
    found = await off_page.run(() => income.compare(game, id))
    @last_answer = (game, id, found)
  }

  <div class="stack answer" aria-busy={@incomes is none}>
    <dl class="stats">
      for it in Version.all {
        <div>
          <dt>{it.label}</dt>
          if @incomes is some(found) {
            <Figure income={it.income_in(found)} item={item}/>
          } else {
            <dd class="muted">"Working…"</dd>
          }
        </div>
      }
      if @incomes
          is some(Incomes { with_update: :capped(after), without_update: :capped(before) }) {
        <div>
          <dt>"Difference"</dt>
          <dd class="figure">
            {signed_per_day(breakdown.difference(after.average, before.average))}
          </dd>
          <dd>"{item.name} a day"</dd>
        </div>
      }
    </dl>
    <p class="muted">
      "Without the update, each exchange that's marked as new is left out. An edited exchange that has the mark is left out whole, and isn't put back to its old terms."
    </p>
    if project.game.has_once_only() {
      <p class="muted">"Once-only exchanges are left out of both figures and their breakdowns."</p>
    }
    <h2>"Where it comes from"</h2>
    <tabs.Tabs
      id="versions"
      aria-label="Where it comes from"
      items={Version.all}
      selected={@version}
      on.select={@version = value}
    >
      view label(tab) { {tab.label} }
    </tabs.Tabs>
    <tabs.Panel id="versions">
      if @incomes is some(found) {
        <Sources income={@version.income_in(found)} item={item}/>
      }
    </tabs.Panel>
  </div>
}

view Figure(income: Income, item: Item) {
  match income {
    :capped(earnings) => {
      <dd class="figure">{per_day(PerDay.of(earnings.average.gain, earnings.average.days))}</dd>
      <dd>"{item.name} a day"</dd>
    }
    :endless(_) => {
      <dd class="figure endless">"without limit"</dd>
      <dd>{item.name}</dd>
    }
    :unsettled => <dd class="figure muted">"Couldn't be settled"</dd>
  }
}

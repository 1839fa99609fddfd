// The screen that lists the items with no source or no use.
import icons { Icon }
import ../project
import ../rules/dead_ends { DeadEnd }
import ../rules/economy { Item }
import ./chips { ItemChip, Terms }
import ./exchange_form

pub view DeadEnds() {
  <main class="flow">
    <header>
      <hgroup>
        <h1>"Dead ends"</h1>
        <p>
          "Items that a player can't get, or can't do anything with. If players start with something, enter it as a free reward, and tick “Once only”."
        </p>
      </hgroup>
    </header>
    <div class="kinds">
      for kind in DeadEnd.all { <DeadEndList kind={kind}/> }
    </div>
  </main>
}

view DeadEndList(kind: DeadEnd) {
  live items = kind.items(project.game)

  <section class="kind-of-end {kind.name}">
    <hgroup><h2>{kind.label}</h2><p>{kind.meaning}</p></hgroup>
    for item in @items {
      <article>
        <h3><ItemChip id={item.id}/></h3>
        <Connections kind={kind} item={item}/>
        if kind == :no_use {
          <button
            class="small"
            aria-label="Add a use for {item.name}"
            on.click={exchange_form.add_use(item)}
          >
            "Add a use"
          </button>
        } else {
          <button
            class="small"
            aria-label="Add a source for {item.name}"
            on.click={exchange_form.add_source(item)}
          >
            "Add a source"
          </button>
        }
      </article>
    }
    if @items.is_empty() {
      <p class="row gain"><Icon name={icons.check}/>"There are none."</p>
    }
  </section>
}

// The exchanges that the item does take part in.
view Connections(kind: DeadEnd, item: Item) {
  live exchanges = if kind == :no_source {
    project.game.uses_of(item.id)
  } else {
    project.game.sources_of(item.id)
  }

  for exchange in @exchanges {
    <div>
      <p class="muted reason">
        if kind == :no_source { "Needed for " } else { "Comes from " } <b>{exchange.name}</b>
      </p>
      <Terms exchange={exchange}/>
    </div>
  }
  if @exchanges.is_empty() { <p class="muted reason">"It isn't part of any exchange."</p> }
}

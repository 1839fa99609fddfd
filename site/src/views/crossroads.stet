// One item, with a wire from every way to get it and a wire to every way to spend it.
import icons { Icon }
import ../audit
import ../following
import ../place
import ../project
import ../rules/economy { Item }
import ../rules/exchange { Exchange }
import ./chips { KindIcon, Tags, Terms }
import ./exchange_form { EditButton }
import ./item_form

table Side | verb: Str | if_empty: Str {
  sources  | "get"     | "No source. Nothing gives a player any."
  uses     | "spend"   | "No use. Nothing takes it as payment."
}

// The item is level with the middle of this many cards at most, so that it stays in view.
const max_hub_cards = 6

pub view Crossroads(item: Item) {
  live sources = project.game.sources_of(item.id)
  live uses = project.game.uses_of(item.id)

  // A card is two of the grid's rows high, so that a shorter side can be centered on the item.
  live middle = max(@sources.size, @uses.size).clamp(3, max_hub_cards)

  // The link that led here may have been far down a long list.
  task show_item {
    restart on item.id

    Window.scroll_into_view("coin")
  }

  <div class="crossroads" tabindex="-1">
    <div class="hub" style.grid-row-end="{2 * @middle + 2}">
      <span
        class="coin emoji"
        id="coin"
        key={item.id}
        aria-hidden="true"
        data-icon={item.icon}
      ></span>
      <div class="caption">
        <h1>{item.name}</h1>
        <button
          class="plain pencil"
          aria-label="Edit {item.name}"
          data-tip="Edit"
          on.click={item_form.open(item)}
        >
          <Icon name={icons.pencil}/>
        </button>
        <a class="income" href={place.income_link(item.id)} aria-label="Income of {item.name}">
          "Income"
        </a>
      </div>
    </div>
    <Ways item={item} side={:sources} exchanges={@sources} middle={@middle}/>
    <Ways item={item} side={:uses} exchanges={@uses} middle={@middle}/>
  </div>
}

fn add_way(item: Item, side: Side) {
  if side == :sources { exchange_form.add_source(item) } else { exchange_form.add_use(item) }
}

view Ways(item: Item, side: Side, exchanges: [Exchange], middle: Int) {
  live top = max(middle - max(exchanges.size, 1), 0)
  live rows = 2 * max(middle, exchanges.size)

  <section class="ways {side.name}">
    <header>
      <h2 class="eyebrow">"{exchanges.size.with_noun("way", "ways")} to {side.verb} it"</h2>
      <button
        class="ghost small"
        aria-label="Add a way to {side.verb} {item.name}"
        on.click={add_way(item, side)}
      >
        <Icon name={icons.plus}/>"Add"
      </button>
    </header>
    <div class="wires" style.grid-row-end="{@rows + 2}">
      <svg viewBox="0 0 10 {@rows}" preserveAspectRatio="none" aria-hidden="true">
        for i, exchange in exchanges {
          card = @top + 2 * i + 1
          (from, to) = if side == :sources { (card, middle) } else { (middle, card) }
          <path d="M0 {from} C6 {from} 4 {to} 10 {to}" class.limited={not exchange.is_unlimited()}/>
        }
      </svg>
    </div>
    for i, exchange in exchanges {
      <Way exchange={exchange} row={@top + 2 * i + 2}/>
    }
    if exchanges.is_empty() {
      <p class="way missing" style.grid-row-start="{@top + 2}">{side.if_empty}</p>
    }
  </section>
}

view Way(exchange: Exchange, row: Int) {
  <article class="way" style.grid-row-start="{row}">
    <div class="about">
      <div class="title">
        <KindIcon kind={exchange.kind}/><h3>{exchange.name}</h3><EditButton id={exchange.id}/>
      </div>
      <div class="tags"><Tags exchange={exchange}/><LoopLink exchange={exchange}/></div>
      <Terms exchange={exchange}/>
    </div>
    <button
      class="plain follow"
      aria-label="Follow {exchange.name}"
      on.click={following.follow(exchange)}
    >
      <Icon name={icons.footprints}/>"Follow"
    </button>
  </article>
}

view LoopLink(exchange: Exchange) {
  plan = audit.loop_through(exchange.id) else return

  <a
    class="badge danger"
    href={place.screen_link(:loops)}
    aria-label="Loop through {exchange.name}"
    on.click={audit.choose(plan)}
  >
    "In a loop"
  </a>
}

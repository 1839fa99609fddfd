// The small pieces that name items and exchanges all over the page.
import icons { Icon }
import ../place
import ../project
import ../rules/exchange { Bag, Exchange, ItemId, Kind }

pub fn name_of(id: ItemId) -> Text { project.game.item(id)?.name else "" }

pub fn icon_of(id: ItemId) -> Text { project.game.item(id)?.icon else "" }

// A link that puts the item in the center.
pub view ItemChip(id: ItemId, count: Str = "") {
  <a class="item-chip" href={place.item_link(id)}>
    <span class="emoji" aria-hidden="true" data-icon={icon_of(id)}></span>
    <span>
      if not count.is_empty() { <b>"{count} "</b> } {name_of(id)}
    </span>
  </a>
}

pub view BagChips(bag: Bag, if_empty: Str) {
  for id, count in bag { <ItemChip id={id} count={count.with_commas()}/> }
  if bag.is_empty() { <i class="muted">{if_empty}</i> }
}

// What one batch costs, and what it gives.
pub view Terms(exchange: Exchange) {
  <p class="terms">
    <span><BagChips bag={exchange.pays} if_empty="Free"/></span>
    <span><span class="muted">" → "</span><BagChips bag={exchange.gets} if_empty="Nothing"/></span>
  </p>
}

table drawing_of(kind: Kind) -> icons.Drawing {
  :recipe => icons.hammer
  :shop   => icons.store
  :trade  => icons.arrow_left_right
  :reward => icons.gift
}

pub view KindIcon(kind: Kind) {
  <span class="kind" role="img" aria-label={kind.label} data-tip={kind.label}>
    <Icon name={drawing_of(kind)}/>
  </span>
}

pub view Tags(exchange: Exchange) {
  if exchange.daily_limit is some(limit) {
    <span class="badge">"{limit.with_commas()} a day"</span>
  }
  if exchange.is_once_only { <span class="badge">"Once only"</span> }
  if exchange.is_new { <span class="badge primary">"New"</span> }
}

// The main screen, with the items down one side and one of them in the center.
import icons { Icon }
import text_search
import ../audit
import ../place
import ../project
import ./crossroads { Crossroads }
import ./item_form
import ./summary { Summary }
import ./tally { Tally }

pub view Explorer() {
  <main class="explorer">
    <ItemRail/>
    <div class="middle">
      if place.centered is some(item) {
        <Summary/>
        <Crossroads item={item}/>
      }
    </div>
    <Tally/>
  </main>
}

view ItemRail() {
  var search = ""
  live matches =
    project.game.ranked_items().filter(item => text_search.contains(item.name, @search))

  <aside class="rail" aria-label="All items">
    <input type="search" aria-label="Find an item" placeholder="Find an item" value={edit @search}/>
    <button on.click={item_form.add()}><Icon name={icons.plus}/>"New item"</button>
    <ul>
      for item in @matches {
        <li>
          <a
            href={place.item_link(item.id)}
            aria-label="Center {item.name}"
            aria-current={if place.centered?.id == item.id { "true" }}
          >
            <span class="emoji" aria-hidden="true" data-icon={item.icon}></span>
            <span class="name">{item.name}</span>
            if audit.dead_end_of.get(item.id) is some(kind) {
              <span class="flag" data-tip={kind.label}><Icon name={icons.signpost}/></span>
            }
          </a>
        </li>
      }
    </ul>
    if @matches.is_empty() and not @search.is_empty() {
      <p class="muted">"No item has that name."</p>
    }
  </aside>
}

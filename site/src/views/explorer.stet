// The main screen, with the items down one side and one of them in the center.
import icons { Icon }
import text_search
import ../audit
import ../place
import ../project
import ../rules/economy { Economy }
import ../rules/entry { Entry }
import ../game_commands
import ./crossroads { Crossroads }
import ./exchange_form
import ./item_form
import ./summary { Summary }
import ./tally { Tally, TallyStrip }

pub view Explorer() {
  <main class="explorer">
    <ItemRail/>
    <div class="middle">
      if game_commands.is_sample {
        <p class="intro muted">
          "This sample game is about to ship an update, and there are leaks in it. "
          <button class="link" on.click={game_commands.replace_with(Economy())}>
            "Start your own"
          </button>
        </p>
      }
      if place.centered is some(item) {
        <Summary/>
        <Crossroads item={item}/>
        <TallyStrip/>
      } else {
        <Welcome/>
      }
    </div>
    <Tally/>
  </main>
}

view Welcome() {
  <div class="empty welcome">
    <img src="coin.svg" alt=""/>
    <h1>"Where does your gold come from?"</h1>
    <p>"Enter a recipe, a shop price or a reward. The items that it names are added with it."</p>
    <button class="primary" on.click={exchange_form.open(Entry {})}>"Add an exchange"</button>
  </div>
}

view ItemRail() {
  var search = ""
  live matches =
    project.game.ranked_items().filter(item => text_search.contains(item.name, @search))

  <aside class="rail" aria-label="All items">
    <input type="search" aria-label="Find an item" placeholder="Find an item" value={edit @search}/>
    <button on.click={item_form.add()}><Icon name={icons.plus}/>"New item"</button>
    <ul>
      for item in @matches {
        <li>
          <a
            href={place.item_link(item.id)}
            aria-label="Center {item.name}"
            aria-current={if place.centered?.id == item.id { "true" }}
          >
            <span class="emoji" aria-hidden="true" data-icon={item.icon}></span>
            <span class="name">{item.name}</span>
            if audit.dead_end_of.get(item.id) is some(kind) {
              <span class="flag" data-tip={kind.label}><Icon name={icons.signpost}/></span>
            }
          </a>
        </li>
      }
    </ul>
    if @matches.is_empty() and not @search.is_empty() {
      <p class="muted">"No item has that name."</p>
    }
  </aside>
}

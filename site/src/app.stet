import icons { Icon }
import site
import widgets/dialog
import widgets/toasts
import widgets/tooltips
import ./audit
import ./commands
import ./place { Screen }
import ./project
import ./views/catalog { Catalog }
import ./views/dead_end_lists { DeadEnds }
import ./views/exchange_form { ExchangeDialog }
import ./views/explorer { Explorer }
import ./views/income { IncomeScreen }
import ./views/item_form { ItemDialog }
import ./views/loops { Loops }
import ./views/toolbar { Toolbar }
import ./game_commands

const config = site.Config { base: "./", wasm: ["site/src/rules/simplex"] }

view Page() {
  <div class="shell" on.keydown={commands.press(event)}>
    <header>
      <a class="brand" href="?">
        <img src="coin.svg" alt=""/><span>"Where the Gold Comes From"</span>
      </a>
      <Navigation/>
      <Toolbar/>
    </header>
    if project.is_unreadable { <UnreadableWarning/> }
    match place.screen {
      :explore => <Explorer/>
      :loops => <Loops/>
      :income => <IncomeScreen/>
      :dead_ends => <DeadEnds/>
      :exchanges => <Catalog/>
    }
    <ExchangeDialog/>
    <ItemDialog/>
    <commands.Palette/>
    <dialog.ConfirmDialog/>
    <toasts.ToastList/>
    <tooltips.Tooltips/>
  </div>
}

view UnreadableWarning() {
  <p class="alert warning unreadable" role="alert">
    <span>
      "The work that was saved in this browser couldn't be read, so this is the sample game. Any change will replace that work. "
      <button class="link" on.click={game_commands.download_saved_text()}>
        "Download what was saved"
      </button>
    </span>
  </p>
}

table drawing_of(screen: Screen) -> icons.Drawing {
  :explore   => icons.compass
  :loops     => icons.refresh_cw
  :income    => icons.coins
  :dead_ends => icons.signpost
  :exchanges => icons.scroll_text
}

view Navigation() {
  <nav aria-label="Screens">
    for screen in Screen.all {
      <a
        href={place.screen_link(screen)}
        aria-label={screen.label}
        aria-current={if screen == place.screen { "page" }}
      >
        <Icon name={drawing_of(screen)}/>{screen.label}
        if screen == :loops and not audit.plans.is_empty() {
          <span class="count">"{audit.plans.size}"</span>
        }
        if screen == :dead_ends and not audit.dead_end_of.is_empty() {
          <span class="count mild">"{audit.dead_end_of.size}"</span>
        }
      </a>
    }
  </nav>
}

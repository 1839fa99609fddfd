// A line above the explorer that says what the checks have found.
import icons { Icon }
import ../audit
import ../place

pub view Summary() {
  live loops = audit.plans.size
  live endless = audit.plans.count(plan => plan.round.pace is :endless)
  live gifts = audit.unlimited_gifts.size
  live stranded = audit.dead_end_of.size

  <div class="summary" aria-busy={audit.is_searching}>
    <a href={place.screen_link(:loops)} class.leaking={@loops > 0} class.sound={audit.is_all_clear}>
      <Icon name={icons.refresh_cw}/>
      <span>
        if @loops > 0 {
          <b>"{@loops.with_noun("loop makes", "loops make")} a free profit"</b>
          if @endless > 0 { ", {@endless} without limit" }
        } else if audit.is_searching {
          "Searching for loops…"
        } else if audit.is_all_clear {
          "No free profit at any length"
        } else if audit.has_no_loop {
          "No loop of any length was found"
        } else {
          "Some loops couldn't be checked"
        }
      </span>
      <Icon name={icons.chevron_right}/>
    </a>
    if @gifts > 0 {
      <a href={place.screen_link(:loops)}>
        <Icon name={icons.gift}/>
        <span>
          <b>"{@gifts.with_noun("free reward has", "free rewards have")} no daily limit"</b>
        </span>
        <Icon name={icons.chevron_right}/>
      </a>
    }
    <a href={place.screen_link(:dead_ends)} class.sound={@stranded == 0}>
      <Icon name={icons.signpost}/>
      <span>
        if @stranded == 0 {
          "Every item has a source and a use"
        } else {
          <b>{@stranded.with_noun("item is a dead end", "items are dead ends")}</b>
        }
      </span>
      <Icon name={icons.chevron_right}/>
    </a>
  </div>
}

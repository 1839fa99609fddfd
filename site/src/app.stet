import site
import widgets/toasts
import widgets/tooltips
import ./views/explorer { Explorer }
import ./views/toolbar { Toolbar }

const config = site.Config { base: "./" }

view Page() {
  <div class="shell">
    <header>
      <a class="brand" href="?">
        <img src="coin.svg" alt=""/><span>"Where the Gold Comes From"</span>
      </a>
      <Toolbar/>
    </header>
    <Explorer/>
    <toasts.ToastList/>
    <tooltips.Tooltips/>
  </div>
}

import site
import ./views/explorer { Explorer }

const config = site.Config { base: "./" }

view Page() {
  <div class="shell">
    <header>
      <a class="brand" href="?">
        <img src="coin.svg" alt=""/><span>"Where the Gold Comes From"</span>
      </a>
    </header>
    <Explorer/>
  </div>
}

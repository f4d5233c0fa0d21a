import ./rules/presets { big_market }
import ./scene/scene { Scene }

view Page() {
  <div class="page light">
    <header class="masthead">
      <h1>"Tarpaulins Before the Rain"</h1>
      <p>"A Freetown market, played by a storm"</p>
    </header>
    <main class="stage"><Scene market={big_market.market}/></main>
  </div>
}

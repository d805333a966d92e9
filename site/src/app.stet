import ./views/barn_map { BarnMap }
import ./views/top_bar { TopBar }
import ./views/totals_strip { TotalsStrip }

view Page() {
  <div class="console">
    <TopBar/>
    <main>
      <div class="map"><BarnMap/></div>
      <TotalsStrip/>
    </main>
  </div>
}

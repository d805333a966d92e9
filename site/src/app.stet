import ./views/barn_map { BarnMap }
import ./views/top_bar { TopBar }

view Page() {
  <div class="console">
    <TopBar/>
    <main>
      <div class="map"><BarnMap/></div>
    </main>
  </div>
}

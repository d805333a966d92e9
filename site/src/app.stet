import widgets/dialog
import widgets/tooltips
import ./morning
import ./presses
import ./simulation/barn { Barn }
import ./views/barn_map { BarnMap }
import ./views/cow_card { CowCard }
import ./views/desk { Desk }
import ./views/fetch_panel { FetchPanel }
import ./views/news { NewsPanel }
import ./views/report { GoalList, NoonReport }
import ./views/top_bar { TopBar }
import ./views/totals_strip { TotalsStrip }
import ./views/walks_panel { WalksPanel }

// Nothing on the page clears a flag unless the farmer has just said yes for that very cow.
claim before Barn.set_flag(_, cow, flag) {
  flag is not none or morning.agrees_to_clear_flag(cow) returned true
}

// Whichever button gives one of these orders, the second half of a double click or tap doesn't.
claim before Barn.fetch(_, _) { presses.is_separate returned true }
claim before Barn.fetch_round(_) { presses.is_separate returned true }
claim before Barn.call_off(_, _) { presses.is_separate returned true }
claim before Barn.toggle_cleaning(_, _, _) { presses.is_separate returned true }
claim before Barn.stop_cleaning(_, _) { presses.is_separate returned true }
claim before Barn.break_robot(_, _) { presses.is_separate returned true }
claim before Barn.repair_robot(_, _) { presses.is_separate returned true }

view Page() {
  <div class="console" on.keydown.escape={morning.close_card()}>
    <TopBar/>
    <main>
      <div class="column">
        <section class="panel slim" aria-label="Goals"><GoalList/></section>
        <div class="map"><BarnMap/></div>
        <TotalsStrip/>
      </div>
      <div class="column errands">
        <FetchPanel/>
        <WalksPanel/>
        <NewsPanel/>
      </div>
      <Desk/>
    </main>
    if morning.selected is some(cow) { <CowCard key={cow} id={cow}/> }
    if morning.shows_report { <NoonReport/> }
    <dialog.ConfirmDialog/>
    <tooltips.Tooltips/>
  </div>
}

// The barn from above, with every cow in her place.
import extra/zoomable { Zoomable }
import ../morning
import ../rules/cow { CowId, herd_size }
import ../simulation/route { Pose }
import ./figures { CowFigure, FarmerFigure }
import ./machinery { Machinery }
import ./news { Captions }
import ./scenery { Scenery }

pub view BarnMap() {
  <Zoomable label="The barn">
    <svg id="barn-map" viewBox="0 0 1200 530" role="img" aria-label="The barn from above">
      <Scenery/>
      <Machinery/>
      for cow in 0..herd_size { <PlacedCow cow={cow}/> }
      <PlacedFarmer/>
      for place, entry in morning.short_list { <RankPin cow={entry.cow} rank={place + 1}/> }
      <Captions/>
    </svg>
  </Zoomable>
  <p class="legend">
    <span class="swatch job-discarding">"Flagged: her milk is discarded"</span>
    <span class="swatch to-fetch">"On the fetch list"</span>
    <span>"Press any cow to meet her"</span>
  </p>
}

fn pose_of(cow: CowId) -> Pose { morning.barn.animals[cow].route.pose_at(morning.drawn_time) }

fn placement(pose: Pose) -> Text {
  "translate({pose.point.x} {pose.point.y}) rotate({pose.degrees})"
}

// A click here is a shortcut. With a keyboard, the herd's table opens the same card.
view PlacedCow(cow: CowId) {
  live pose = pose_of(cow)
  live is_flagged = morning.barn.dairy.cows[cow].flag is not none
  live is_wanted = morning.barn.farmer.is_fetching(cow)

  <g
    class="cow"
    role="presentation"
    data-number={cow + 1}
    transform={placement(@pose)}
    on.click={morning.open_card(cow, "barn-map")}
  >
    if morning.selected == cow { <ellipse class="selected" rx="34" ry="22"/> }
    if @is_wanted { <ellipse class="wanted" rx="29" ry="17"/> }
    <CowFigure cow={cow} is_flagged={@is_flagged}/>
  </g>
}

view PlacedFarmer() {
  <g class="farmer" transform={placement(morning.barn.farmer.route.pose_at(morning.drawn_time))}>
    <FarmerFigure/>
  </g>
}

// A pin hides a flagged cow's band, so it wears that color as a ring.
view RankPin(cow: CowId, rank: Int) {
  live point = pose_of(cow).point
  live is_flagged = morning.barn.dairy.cows[cow].flag is not none

  <g class="pin" class.flagged={@is_flagged} transform="translate({@point.x} {@point.y})">
    <circle r="12"/>
    <text y="5.5">{rank}</text>
  </g>
}

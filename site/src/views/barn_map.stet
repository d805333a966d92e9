// The barn from above, with every cow in her place.
import extra/zoomable { Zoomable }
import ../morning
import ../rules/cow { CowId, herd_size }
import ./figures { CowFigure }
import ./machinery { Machinery }
import ./scenery { Scenery }

pub view BarnMap() {
  <Zoomable label="The barn">
    <svg viewBox="0 0 1200 530" role="img" aria-label="The barn from above">
      <Scenery/>
      <Machinery/>
      for cow in 0..herd_size { <PlacedCow cow={cow}/> }
    </svg>
  </Zoomable>
}

view PlacedCow(cow: CowId) {
  live pose = morning.barn.animals[cow].walk.pose_at(morning.drawn_time)
  live is_flagged = morning.barn.dairy.cows[cow].flag is not none

  <g
    class="cow"
    data-number={cow + 1}
    transform="translate({@pose.point.x} {@pose.point.y}) rotate({@pose.degrees})"
  >
    <CowFigure cow={cow} is_flagged={@is_flagged}/>
  </g>
}

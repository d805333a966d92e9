// What has just gone wrong for a cow, as a list beside the map and as captions on it.
import ../morning
import ../rules/units { clock_text }
import ../simulation/news { Happening, News }
import ./cow_card { CowName }

const listed = 5

// For how many seconds a caption follows its cow.
const caption_time = 90

table caption_for(happening: Happening) -> Str {
  :admitted                     => "Admitted"
  :setback(:refused(:too_soon)) => "Too soon"
  :setback(:refused(_))         => "Too little milk"
  :setback(:crowded_out)        => "Line is full"
  :setback(:pushed_out(_))      => "Pushed out!"
  :setback(:failed)             => "Milking failed"
}

live setbacks = morning.barn.news.filter(news => news.happening is :setback(_))

pub view NewsPanel() {
  <section class="panel news">
    <h2>"In the barn"</h2>
    if @setbacks.is_empty() { <p class="muted">"All is quiet so far."</p> }
    <ul id="news" tabindex="-1">
      for i in reverse max(0, @setbacks.size - listed)..@setbacks.size {
        news = @setbacks[i]
        <li>
          <time>"{clock_text(news.time)} "</time>
          <CowName id={news.cow} place="news-{i}"/>
          " {describe(news.happening)}"
        </li>
      }
    </ul>
  </section>
}

fn describe(happening: Happening) -> Text {
  match happening {
    :admitted => "joined the line"
    :setback(:refused(:too_soon)) => "came back too soon"
    :setback(:refused(_)) => "had too little milk for the gate"
    :setback(:crowded_out) => "found the line full"
    :setback(:pushed_out(bully)) => "was pushed out by {morning.barn.dairy.cows[bully].name}"
    :setback(:failed) => "left the robot unfinished"
  }
}

pub view Captions() {
  for i, news in @setbacks.filter(it => morning.barn.now - it.time < caption_time) key i {
    <Caption news={news}/>
  }
}

view Caption(news: News) {
  live point = morning.barn.animals[news.cow].route.pose_at(morning.drawn_time).point

  <g class="caption" transform="translate({@point.x} {@point.y})">
    <path d="M 0 -12 l -6 -8 h -40 a 11 11 0 0 1 0 -22 h 92 a 11 11 0 0 1 0 22 h -40 Z"/>
    <text y="-26">{caption_for(news.happening)}</text>
  </g>
}

// The working parts of the map: the gate, the robots, the pipes, the tank and the drain.
import ../morning
import ../rules/dairy { RobotId, robot_count }
import ../rules/units { liter, liters_text }
import ../simulation/floor { Spot }
import ./wording { activity_of }

// For how many seconds the gate's lamp stays lit, and milk is seen running through a pipe.
const lamp_time = 40
const pump_time = 120

// The two robots can't fill this in one morning.
const tank_capacity = 2000 * liter
const tank_height = 160.0

pub view Machinery() {
  <GateLamp/>
  for robot in 0..robot_count {
    <path class="pipe waste" d={pipe(robot, to_drain: true)}/>
    <path class="pipe" d={pipe(robot)}/>
  }
  for robot in 0..robot_count {
    <RunningMilk robot={robot}/>
    <RobotBox robot={robot}/>
  }
  <MilkRoom/>
}

fn pipe(robot: RobotId, to_drain: Bool = false) -> Text {
  x = Spot.robot(robot).point().x
  if to_drain {
    "M {x + 35.0} 96 V 46 H 1060 V 304 H 1100"
  } else {
    "M {x + 23.0} 96 V 30 H 1124 V 62"
  }
}

view GateLamp() {
  live latest = morning.barn.news.last_where(
    news => news.happening is :admitted | :setback(:refused(_) | :crowded_out)
  )
  live is_lit = @latest is some(news) and morning.barn.now - news.time < lamp_time
  live admits = @latest?.happening == :admitted

  <g class="gate" class.open={@is_lit and @admits} class.shut={@is_lit and not @admits}>
    <path class="bar" d="M 930 398 V 444"/>
    <circle class="lamp" cx="1012" cy="412" r="8"/>
    <text x="1012" y="439">"Gate"</text>
  </g>
}

view RunningMilk(robot: RobotId) {
  live latest = morning.barn.dairy.tank.log.last_where(milking => milking.robot == robot)

  if @latest is some(milking)
      and milking.amount > 0
      and morning.barn.now - milking.ended < pump_time {
    is_discarded = milking.flag is not none
    <path class="running" class.discarded={is_discarded} d={pipe(robot, to_drain: is_discarded)}/>
  }
}

view RobotBox(robot: RobotId) {
  live job = morning.barn.dairy.robots[robot].job
  live elapsed = morning.barn.now - morning.barn.dairy.robots[robot].since
  live in_jar = @job.session()?.amount_after(@elapsed) else 0
  live level = min(F64(@in_jar) / 6.0, 32.0)
  live point = Spot.robot(robot).point()

  <g class="robot-box job-{activity_of(@job).name}" transform="translate({@point.x} {@point.y})">
    <rect class="stall" x="-17" y="-32" width="34" height="66" rx="5"/>
    <rect class="cabinet" x="16" y="-32" width="26" height="66" rx="5"/>
    <rect class="jar" x="22" y="-25" width="14" height="32"/>
    <rect class="milk" x="22" y={7.0 - @level} width="14" height={@level}/>
    <text class="numeral" x="29" y="27">{robot + 1}</text>
    match @job {
      :washing(_) => <path class="bubbles" d="M -6 -20 V 26 M 6 -13 V 26"/>
      :broken | :repairing => <path class="cross" d="M -9 -9 L 8 9 M 8 -9 L -9 9"/>
      :idle | :milking(_) => {}
    }
  </g>
}

view MilkRoom() {
  live total = morning.barn.dairy.tank.total
  live level = tank_height * F64(@total) / F64(tank_capacity)

  <rect class="tank" x="1080" y="58" width="88" height="180" rx="16"/>
  <rect class="jar" x="1092" y="68" width="64" height={tank_height}/>
  <rect class="milk tank-level" x="1092" y={228.0 - @level} width="64" height={@level}/>
  <text x="1124" y="256">"Tank"</text>
  <text class="amount" x="1124" y="275">{liters_text(@total)}</text>
  <rect class="drain" x="1098" y="292" width="52" height="24" rx="5"/>
  <path class="grate" d="M 1105 304 H 1145"/>
  <text x="1124" y="336">"Drain"</text>
  <text class="amount" x="1124" y="355">{liters_text(morning.barn.dairy.tank.discarded)}</text>
}

// The tabs under the map.
import widgets/tabs
import ./gate_panel { GatePanel }
import ./herd_table { HerdTable }
import ./milk_log { MilkLog }
import ./robots_panel { RobotsPanel }

table Topic | label: Str {
  robots    | "Robots"
  gate      | "Gate settings"
  herd      | "Herd"
  log       | "Milk log"
}

pub view Desk() {
  var topic = Topic.robots

  <div class="panel stack">
    <tabs.Tabs
      id="desk"
      aria-label="Console"
      items={Topic.all}
      selected={@topic}
      on.select={@topic = value}
    >
      view label(item) { {item.label} }
    </tabs.Tabs>
    <tabs.Panel id="desk">
      match @topic {
        :robots => <RobotsPanel/>
        :gate => <GatePanel/>
        :herd => <HerdTable/>
        :log => <MilkLog/>
      }
    </tabs.Panel>
  </div>
}

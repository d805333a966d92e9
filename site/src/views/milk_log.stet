// Every milking since the tanker came, so that the tank's total can be checked by hand.
import fields
import extra/data_table { DataTable, column }
import ../morning
import ../rules/cow { CowId }
import ../rules/dairy { Dairy }
import ../rules/units { Deciliters, Time, clock_text, liters_text }
import ./cow_card { CowName }
import ../simulation/times { tanker_time }

data LogRow {
  index: Int,
  ended: Time,
  cow: CowId,
  name: Text,
  robot: Int,
  outcome: Text,
  destination: Text,
  amount: Deciliters,
}

pub LogRow is fields.Fields

fn row_of(dairy: Dairy, index: Int) -> LogRow {
  milking = dairy.tank.log[index]
  LogRow {
    index,
    ended: milking.ended,
    cow: milking.cow,
    name: dairy.cows[milking.cow].name,
    robot: milking.robot + 1,
    outcome: if milking.is_complete { "Milked out" } else { "Failed partway" },
    destination: if milking.flag is some(flag) {
      "Drain ({flag.label.lower_ascii()})"
    } else {
      "Tank"
    },
    amount: milking.amount,
  }
}

pub view MilkLog() {
  live tank = morning.barn.dairy.tank
  live accepted = @tank.log.count(milking => milking.flag is none)
  live rows = List.filled_by(@tank.log.size, index => row_of(morning.barn.dairy, index))
  live columns = [
    column("name", "Cow"),
    column("outcome", "Outcome", filter: true),
    column("destination", "Went to", filter: true),
    column("robot", "Robot", searchable: false),
    column("ended", "Time", searchable: false),
    column("amount", "Milk", cell_class: "logged-amount", searchable: false),
  ]
  live table = data_table.table(@rows, row => "{row.index}", @columns, default_sort: "-ended")

  <p class="tank-sum">
    "Since the tanker left at {clock_text(tanker_time)}, the tank has had "
    <strong>"{liters_text(@tank.total)} from {@accepted} accepted milkings"</strong>
    "."
  </p>
  <DataTable id="milk-log" table={@table} label="Milkings" style.max-height="26rem">
    view cell(row, field) {
      match field {
        "name" => <CowName id={row.cow} place="log-{row.index}"/>
        "ended" => "{clock_text(row.ended)}"
        "amount" => "{liters_text(row.amount)}"
        else => "{@table.cell_text(row, field)}"
      }
    }
  </DataTable>
}

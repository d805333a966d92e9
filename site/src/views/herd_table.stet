import fields
import extra/data_table { DataTable, column }
import ../morning
import ../rules/cow { CowId, herd_size }
import ../rules/units { Deciliters, Seconds, liters_text, span_text }
import ../simulation/barn { Barn }
import ./cow_card { CowName }
import ./wording { habit_text, whereabouts }

data HerdRow {
  id: CowId,
  name: Text,
  place: Text,
  temper: Text,
  milk: Text,
  waited: Seconds,
  expected: Deciliters,
  usual_gap: Seconds,
}

pub HerdRow is fields.Fields

fn row_of(barn: Barn, id: CowId) -> HerdRow {
  cow = barn.dairy.cows[id]
  animal = barn.animals[id]
  HerdRow {
    id,
    name: cow.name,
    place: whereabouts(animal.route.to, animal.route.has_arrived(barn.now)),
    temper: cow.temper.label,
    milk: cow.flag?.label else "Good",
    waited: cow.time_since_emptied(barn.now),
    expected: cow.expected_yield(barn.now),
    usual_gap: animal.usual_gap,
  }
}

pub view HerdTable() {
  live rows = List.filled_by(herd_size, id => row_of(morning.barn, id))
  live columns = [
    column("name", "Cow"),
    column("place", "Doing", width: 150),
    column("temper", "Temper", filter: true),
    column("milk", "Milk", filter: true),
    column("waited", "Waited", searchable: false),
    column("expected", "Expected", searchable: false),
    column("usual_gap", "Comes", searchable: false),
  ]
  live table = data_table.table(@rows, row => row.name, @columns, default_sort: "-waited")

  <DataTable id="herd" table={@table} label="The herd" style.max-height="26rem">
    view cell(row, field) {
      match field {
        "name" => <CowName id={row.id} place="herd"/>
        "waited" => "{span_text(row.waited)}"
        "expected" => "{liters_text(row.expected)}"
        "usual_gap" => "{habit_text(row.usual_gap)}"
        else => "{@table.cell_text(row, field)}"
      }
    }
  </DataTable>
}

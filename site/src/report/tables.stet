// The report's detail: what each room may hold, and what losing each door would do.
import extra/data_table { column }
import ../inspection
import ../walk/corrections
import ./prose { Prose }
import ./schedules { DoorRow, RoomRow }

// A page has room for every door that a floor can have.
const one_page = data_table.Query { page_size: 50 }

pub view RoomsTable() {
  var query = one_page
  live columns = [
    column("name", "Room", cell_class: "wrap"),
    column("routes", "Independent routes"),
    column("walk", "Walk to an exit"),
    column("load", "Has room for"),
    // The headings are printed on every sheet, and the list of tried changes only on the first.
    column("allowed", if inspection.trial is none { "May hold" } else { "May hold if changed" }),
    column("limited_by", "Limited by", cell_class: "wrap"),
  ]
  live rows = schedules.rooms(inspection.shown_floor, inspection.code, inspection.findings)
  live table =
    data_table.table(@rows, row => "{row.index}", @columns, @query, on.query: @query = value)

  <section class="schedule rooms">
    <h2>"Room by room"</h2>
    <p>
      if inspection.trial is none {
        "The rooms can all hold these numbers at the same time."
      } else {
        "If the tried changes were made, the rooms could all hold these numbers at the same time."
      }
    </p>
    <data_table.Table table={@table} label="Rooms" empty="There are no rooms yet." cell={RoomCell}/>
  </section>
}

view RoomCell(row: RoomRow, field: Text) {
  match field {
    "name" => {
      <button class="link" on.click={corrections.open(:space(row.index))}>{row.name}</button>
      <small><Prose text={row.description}/></small>
    }
    "routes" => "{row.routes}"
    "walk" => if row.walk is some(walk) { <Prose text="{walk} m"/> } else { "none" }
    "load" => "{row.load.with_commas()}"
    "allowed" => <strong>{row.allowed.with_commas()}</strong>
    else => {
      <span>{row.limited_by}</span>
      if row.explanation is some(explanation) { <small><Prose text={explanation}/></small> }
    }
  }
}

pub view DoorsTable() {
  var query = one_page
  live columns = [
    column("name", "Door", cell_class: "wrap"),
    column("width", "Width"),
    column("capacity", "Carries"),
    column("left_at_limit", "If lost at the limit"),
    column("left_when_full", "If lost in a full house"),
  ]
  live rows = schedules.doors(inspection.shown_floor, inspection.code, inspection.findings)
  live table =
    data_table.table(@rows, row => "{row.index}", @columns, @query, on.query: @query = value)

  <section class="schedule doors">
    <h2>"Losing each door in turn"</h2>
    <p>
      "In a full house, every room holds all that its area has room for. At the limit, no more than {inspection.code.single_exit_allowance} may depend on any one doorway."
    </p>
    <data_table.Table table={@table} label="Doors" empty="There are no doors yet." cell={DoorCell}/>
  </section>
}

view DoorCell(row: DoorRow, field: Text) {
  match field {
    "name" => {
      <button class="link" on.click={corrections.open(:door(row.index))}>"Door {row.name}"</button>
      if inspection.is_tried(row.index) { " " <span class="tried">"(tried)"</span> }
      <small>{row.route}</small>
    }
    "width" => <Prose text="{row.width} mm"/>
    "capacity" => if row.obstacle is some(obstacle) {
      <span class="badge">{obstacle}</span>
    } else {
      "{row.capacity.with_commas()}"
    }
    "left_at_limit" => <LossResult left={row.left_at_limit} is_allowed/>
    else => <LossResult left={row.left_when_full}/>
  }
}

view LossResult(left: Int?, is_allowed: Bool = false) {
  match left {
    none => <span class="muted">"–"</span>
    some(0) => <span class="badge success">"All get out"</span>
    some(count) if is_allowed => <span class="badge warning">
      "{count.with_commas()} depend on it"
    </span>
    some(count) => <span class="badge danger">"{count.with_commas()} left behind"</span>
  }
}

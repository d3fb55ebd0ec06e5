// Every tray's figures in one table, for checking what's been entered.
import fields
import icons { Icon }
import extra/data_table { actions_column, column }
import ../plan
import ../rules/clock
import ../rules/tray { Picture, Tray }
import ../wording
import ./pastry { Pastry }
import ./tray_editor

// A column sorts by its field, so a range has a field for each end.
pub data Row {
  id: Int,
  student: Text,
  pastry: Text,
  picture: Picture,
  coolest: Int,
  hottest: Int,
  steam: Text,
  minutes: Int,
  closed_minutes: Int,
  starts: Int,
  ready_from: Int,
  ready_until: Int,
  is_free: Bool,
  place: Text,
}

pub Row is fields.Fields

const columns = [
  column("student", "Student", cell_class: "wrap"),
  column("pastry", "Pastry"),
  column("coolest", "Temperature", searchable: false),
  column("steam", "Steam"),
  column("minutes", "Bakes", searchable: false),
  column("closed_minutes", "Door shut", searchable: false),
  column("starts", "Starts", searchable: false),
  column("ready_from", "Ready", searchable: false),
  column("place", "Place"),
  actions_column("Edit"),
]

fn row_for(tray: Tray) -> Row {
  Row {
    id: tray.id,
    student: tray.student,
    pastry: tray.pastry,
    picture: tray.picture,
    coolest: tray.needs.coolest,
    hottest: tray.needs.hottest,
    steam: tray.needs.steam.label,
    minutes: tray.needs.minutes,
    closed_minutes: tray.needs.closed_minutes,
    starts: tray.starts_at(),
    ready_from: tray.ready.from,
    ready_until: tray.ready.until,
    is_free: tray.is_free,
    place: plan.booked.get(tray.id)?.place() else "On the bench",
  }
}

pub view TrayTable() {
  var query = data_table.Query { page_size: 50 }
  live rows = plan.kitchen.trays().map(tray => row_for(tray))
  live table = data_table.table(
    @rows,
    row => "{row.id}",
    columns,
    @query,
    default_sort: "student",
    on.query: @query = value,
  )

  <header class="screen-bar">
    <p>"{@rows.size.with_noun("tray", "trays")} in this class."</p>
    <data_table.Search table={@table}/>
  </header>
  <div class="paper">
    <data_table.Table
      table={@table}
      label="Trays"
      empty="There are no trays yet. Add one to begin."
    >
      view cell(row, field) {
        match field {
          "student" => <b>{row.student}</b>
          "pastry" => <span class="bake"><Pastry picture={row.picture}/>{row.pastry}</span>
          "coolest" => "{wording.range(row.coolest, row.hottest)}"
          "minutes" => "{clock.length(row.minutes)}"
          "closed_minutes" => if row.closed_minutes == 0 {
            "No"
          } else {
            {clock.length(row.closed_minutes)}
          }
          "starts" => "{clock.text(row.starts)}"
          "ready_from" => {
            "{clock.span(row.ready_from, row.ready_until)}"
            if row.is_free { " " <small class="chosen muted">"chosen by the page"</small> }
          }
          "actions" => <EditButton id={row.id}/>
          else => "{@table.cell_text(row, field)}"
        }
      }
    </data_table.Table>
    if @table.page_count > 1 { <data_table.Footer table={@table}/> }
  </div>
}

view EditButton(id: Int) {
  if plan.kitchen.find(id) is some(tray) {
    <button
      class="ghost icon small"
      aria-label="Edit {tray.title()}"
      on.click={tray_editor.open_for(tray)}
    >
      <Icon name={icons.pencil}/>
    </button>
  }
}

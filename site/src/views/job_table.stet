// The run sheet, which can be filtered to one oven and printed.
import icons { Icon }
import extra/data_table { column }
import ../plan
import ../rules/clock
import ../run_sheet

const columns = [
  column("time", "Time", sortable: false, width: 90, cell_class: "wrap"),
  column("oven", "Oven", sortable: false, filter: true, width: 170, cell_class: "card-top"),
  column("task", "What to do", sortable: false, cell_class: "wrap"),
]

pub view JobTable() {
  live sheet = run_sheet.of(plan.kitchen)
  live table = data_table.table(@sheet.jobs, job => "{job.number}", columns, is_paged: false)

  <div class="run-sheet">
    <header class="screen-bar">
      <p>"Everything that happens at the ovens, in order."</p>
      <div class="row">
        <data_table.Filter table={@table} field="oven"/>
        <button class="primary" on.click={Window.print()}>
          <Icon name={icons.printer}/>"Print the run sheet"
        </button>
      </div>
    </header>
    if not @sheet.no_oven.is_empty() {
      <section class="paper no-oven" aria-label="No oven yet">
        <h2>"No oven yet"</h2>
        <ul>
          for tray in @sheet.no_oven {
            <li>"{tray.title()}, ready {clock.span(tray.ready.from, tray.ready.until)}"</li>
          }
        </ul>
      </section>
    }
    <div class="paper">
      <data_table.Table table={@table} label="Run sheet" empty="No tray has an oven yet.">
        view cell(job, field) {
          match field {
            "time" => <b>{clock.text(job.time)}</b>
            "task" => <span>"{job.task} " <b class="caution">{job.caution}</b></span>
            else => "{@table.cell_text(job, field)}"
          }
        }
      </data_table.Table>
    </div>
  </div>
}

// A researcher's own runs: those to come, and a table of the finished ones.
import fields
import icons { Icon }
import locale
import extra/data_table { DataTable }
import ../../share/elements { Element }
import ../../src/runs { ShownRun }
import ../../src/warnings
import ./layout { Shell }
import ./mark_views { MarkLine }
import ./run_views { RunItem }
import ./warning_list { WarningList }

view MyRunsScreen() at "/runs" in Shell {
  live all_runs = await Server.runs.mine()
  live my_warnings = await Server.warnings.mine()
  live upcoming = @all_runs.filter(run => run.stage is not :finished)
  live finished = @all_runs.filter(run => run.stage is :finished)

  <title>"My runs"</title>
  <h1>"My runs"</h1>
  <WarningList list={@my_warnings}/>
  if @upcoming.is_empty() {
    <div class="empty">
      <Icon name={icons.flask_conical}/>
      <p>"You have nothing reserved."</p>
      <a class="button primary" href="/reserve">"Reserve a furnace"</a>
    </div>
  } else {
    <ul class="list">
      for run in @upcoming key run.booking.id { <RunItem run={run} detail={run.tube_name}/> }
    </ul>
  }
  if not @finished.is_empty() {
    <section>
      <h2>"Finished"</h2>
      <FinishedRuns finished={@finished}/>
    </section>
  }
}

// `mark` is an exposed run's mark in words, for the search.
data Row {
  id: Text,
  sample: Text,
  start: Moment,
  tube: Text,
  temperature: Int,
  leaves: Text,
  harmful: List<Element>,
  mark: Text,
}

Row is fields.Fields

fn as_row(run: ShownRun) -> Row {
  sample = run.booking.sample
  Row {
    id: run.booking.id,
    sample: sample.name,
    start: run.booking.span.start,
    tube: run.tube_name,
    temperature: sample.temperature,
    leaves: elements.in_words(sample.leaves),
    harmful: run.harmful,
    mark: if run.harmful.is_empty() { "" } else { "Exposed to {elements.in_words(run.harmful)}" },
  }
}

view FinishedRuns(finished: List<ShownRun>) {
  live columns = [
    data_table.column("sample", "Sample", also_shows: ["mark"]),
    data_table.column("start", "Started", searchable: false),
    data_table.column("tube", "Tube", filter: true),
    data_table.column("leaves", "Left behind", sortable: false),
    data_table.column("temperature", "°C", numeric: true),
  ]
  live table = data_table.table(
    finished.map(run => as_row(run)),
    row => row.id,
    @columns,
    default_sort: "-start",
  )

  <DataTable table={@table} label="Finished runs">
    view cell(row, field) {
      match field {
        "sample" => {
          <a class="row-link" href="/runs/{row.id}">{row.sample}</a>
          if not row.harmful.is_empty() { <MarkLine mark={:exposed(row.harmful)}/> }
        }
        "start" => "{locale.date_time(row.start)}"
        else => "{@table.cell_text(row, field)}"
      }
    }
  </DataTable>
}

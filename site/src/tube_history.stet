// A table of all that a tube has been through.
import calls
import locale
import extra/data_table { DataTable, Query }
import ../../src/history { Event, Withdrawn }
import ./element_views { Symbols }

pub view History(tube_id: Text) {
  var query = Query { page_size: 10 }
  live latest = Server.history.of_tube(tube_id, @query)
  live kept = calls.keep_previous(@latest)
  live columns = [
    data_table.column("at", "When"),
    data_table.column("text", "What", sortable: false),
    data_table.column("person", "Who", sortable: false),
    data_table.column("left", "Left behind", sortable: false),
  ]
  live table = data_table.table(
    @kept.value?.rows,
    event => event.id,
    @columns,
    @query,
    default_sort: "-at",
    server_total: @kept.value?.total else 0,
    is_loading: @kept.is_stale,
    on.query: @query = value,
  )

  <section>
    <h2>"History"</h2>
    <DataTable table={@table} label="History" empty="Nothing has happened in this tube yet.">
      view cell(past, field) {
        match field {
          "at" => "{locale.date_time(past.at)}"
          "text" => <What past={past}/>
          "left" => <Symbols
            list={past.left}
            class={if past.withdrawn is not none { "withdrawn" }}
          />
          else => "{past.person}"
        }
      }
    </DataTable>
  </section>
}

view What(past: Event) {
  match past.kind {
    :run => <a href="/runs/{past.id}">{past.text}</a>
    :replacement => <span><span class="badge success">"New tube"</span>" {past.text}"</span>
    :report => <span><span class="badge warning">"Contamination"</span>" {past.text}"</span>
  }
  if past.withdrawn is some(withdrawn) { <WithdrawnMark withdrawn={withdrawn}/> }
}

view WithdrawnMark(withdrawn: Withdrawn) {
  <div class="withdrawal">
    <span class="badge">"Withdrawn"</span>
    " by {withdrawn.person} on {locale.date_time(withdrawn.at)}"
    if not withdrawn.reason.is_blank() { ": {withdrawn.reason}" }
  </div>
}

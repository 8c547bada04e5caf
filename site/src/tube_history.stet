// A table of all that a tube has been through.
import calls
import locale
import extra/data_table { DataTable, Query }
import ../../src/history { Event }
import ./element_views { Symbols }
import ./mark_views { MarkLine }
import ./replacement_marks { ConfirmButton, SkipButton }
import ./report_form { WithdrawDialog }
import ./when

pub view History(tube_id: Text) {
  var query = Query { page_size: 10 }
  live latest = Server.history.of_tube(tube_id, @query)
  live kept = calls.keep_previous(@latest)
  live columns = [
    data_table.column("at", "When"),
    data_table.column("text", "What", sortable: false),
    data_table.column("person", "Who", sortable: false),
    data_table.column("left", "Left behind", sortable: false),
  ]
  live table = data_table.table(
    @kept.value?.rows,
    event => event.id,
    @columns,
    @query,
    default_sort: "-at",
    server_total: @kept.value?.total else 0,
    is_loading: @kept.is_stale,
    on.query: @query = value,
  )

  <section>
    <h2>"History"</h2>
    <DataTable table={@table} label="History" empty="Nothing has happened in this tube yet.">
      view cell(past, field) {
        match field {
          "at" => "{locale.date_time(past.at)}"
          "text" => <What past={past}/>
          "left" => <Symbols
            list={past.left}
            class={if past.mark is some(:withdrawn(_)) { "withdrawn" }}
          />
          else => "{past.person}"
        }
      }
    </DataTable>
  </section>
}

view What(past: Event) {
  match past.kind {
    :run => <a href="/runs/{past.id}">{past.text}</a>
    :replacement => <span>
      <span class="badge" class.success={past.mark is not some(:skipped(_))}>"New tube"</span>
      " {past.text}"
    </span>
    :report => <span><span class="badge warning">"Contamination"</span>" {past.text}"</span>
  }
  if past.since is some(since) {
    <div class="mark">"There since {locale.date_time(since)}"</div>
  }
  if past.mark is some(mark) { <MarkLine mark={mark}/> }
  if not past.allowed.is_empty() { <Actions past={past}/> }
}

view Actions(past: Event) {
  live name = "the {past.kind.name} on {when.day_and_time(past.at)}"

  <div class="row actions">
    for action in past.allowed key action {
      match action {
        :confirm => <ConfirmButton id={past.id} name={@name}/>
        :skip => <SkipButton id={past.id} name={@name}/>
        :withdraw(is_mine) => <WithdrawButton id={past.id} name={@name} is_mine={is_mine}/>
      }
    }
  </div>
}

view WithdrawButton(id: Text, name: Text, is_mine: Bool) {
  var is_asking = false

  <button class="small" aria-label="Withdraw {name}" on.click={@is_asking = true}>
    "Withdraw"
  </button>
  if @is_asking {
    <WithdrawDialog report_id={id} is_mine={is_mine} on.close={@is_asking = false}/>
  }
}

// The parts that describe tubes on several screens.
import icons { Icon }
import ../../src/contents { Contents, Source }
import ./element_views { Symbols }
import ./report_form { WithdrawDialog }
import ./when

pub view NoTubes() {
  <div class="empty">
    <Icon name={icons.cylinder}/>
    <h2>"No tubes yet"</h2>
    <p>"Once the lab manager has added the furnaces' tubes, everyone can reserve them."</p>
  </div>
}

pub view TubeAge(shown: Contents) {
  <p class="muted tube-age">
    <span>
      {shown.run_count.with_noun("run", "runs")}
      if shown.replaced is some(at) {
        " since it was replaced on {when.day_of(at)}"
      } else {
        " so far"
      }
    </span>
    <span>
      if shown.next_replacement is some(at) {
        "Next replacement: {when.day_of(at)}"
      } else {
        "No replacement planned"
      }
    </span>
  </p>
}

// A report can only be withdrawn where all of its elements are shown.
pub view SourceItem(source: Source, is_whole: Bool = true) {
  var is_withdrawing = false

  <li class="entry">
    <div>
      match source.origin {
        :run(id) => <a class="entry-title" href="/runs/{id}">{source.title}</a>
        :report(_, _, _) => {
          <span class="entry-title warning">"Reported contamination"</span>
          if not source.title.is_blank() { <small>{source.title}</small> }
        }
      }
      <small>
        "{source.person} · {when.day_of(source.at)}"
        if is_whole and source.origin is :report(_, _, true) {
          " · "
          <button class="link" on.click={@is_withdrawing = true}>"Withdraw"</button>
        }
      </small>
    </div>
    <Symbols list={source.brought}/>
    if @is_withdrawing and source.origin is :report(id, is_mine, _) {
      <WithdrawDialog report_id={id} is_mine={is_mine} on.close={@is_withdrawing = false}/>
    }
  </li>
}

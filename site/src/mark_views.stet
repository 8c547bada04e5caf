// Says what has become of a run, a replacement or a report.
import locale
import ../../share/elements
import ../../src/history { Mark, Signature }

pub view MarkLine(mark: Mark) {
  <div class="mark">
    match mark {
      :exposed(met) => {
        <span class="badge danger">"Exposed"</span>" to {elements.in_words(met)}"
      }
      :unconfirmed => <span class="badge warning">"Unconfirmed"</span>
      :done(it) => {
        <span class="badge success">"Done"</span><Signed signature={it}/>
      }
      :skipped(it) => {
        <span class="badge danger">"Skipped"</span><Signed signature={it}/>
      }
      :withdrawn(it) => {
        <span class="badge">"Withdrawn"</span><Signed signature={it}/>
      }
    }
  </div>
}

view Signed(signature: Signature) {
  " by {signature.person} on {locale.date_time(signature.at)}"
  if not signature.reason.is_blank() { ": {signature.reason}" }
}

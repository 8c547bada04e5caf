// The buttons with which a manager says whether a replacement was made. `name` tells one
// replacement's from another's, as in "the replacement on Tue, Mar 2, 9:00 AM".
import ../../src/replacements

pub view ConfirmButton(id: Text, name: Text) {
  <button
    class="small"
    aria-label="Mark done: {name}"
    on.click={await Server.replacements.confirm(id)}
  >
    "Mark done"
  </button>
}

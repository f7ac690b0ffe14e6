// How a puzzle's status is shown.
import ../../src/puzzle { Status }

pub view StatusBadge(status: Status) {
  match status {
    :testing => <span class="badge">"Needs testers"</span>
    :sent_back => <span class="badge warning">"Sent back"</span>
    :challenged => <span class="badge warning">"Challenged"</span>
    :ready => <span class="badge primary">"Ready to accept"</span>
    :accepted => <span class="badge success">"Accepted"</span>
    :withdrawn => <span class="badge danger">"Withdrawn"</span>
  }
}

import calls { CallError }
import ./layout { Layout }
import ./screens/change_log
import ./screens/claims
import ./screens/evidence
import ./screens/keeping
import ./screens/record_lists
import ./screens/saved_views

view NotFound(error: CallError) at else in Layout {
  <title>"Not found"</title>
  <div class="empty"><h1>{error.message}</h1><a href="/">"Back to the claims"</a></div>
}

// For testing `State.rules`. The routes never break those, so nothing else would notice if one were
// weakened. Each rule's tests are beside the module whose private tables they edit.
import server/saved_state
import ./samples { at }
import ./state { State }

// Returns the rule that "eu" would break by the edit, if any.
pub fn rule_broken_by(before: State, make_edit: fn(edit State)) -> Text? {
  var after = copy before, tx = saved_state.fake_tx("eu", at("09:00"))
  make_edit(edit after)
  saved_state.run_rules(before, after, edit tx)
  tx.broken_rule.map(rule => "{rule.text()}")
}

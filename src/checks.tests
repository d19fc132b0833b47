// Steps that the tests of several modules share.
import ./layout { Layout }
import ./survey { Survey }
import ./sweep { Limit, Verdict }

// Reads a layout that has no mistake in its words, and surveys it. It fails if that's refused.
pub fn survey_of(text: Str, limit: Limit = 1000) -> Survey {
  var layout = Layout {}
  layout.add_file(text) catch mistake { panic("{mistake.message}") }
  survey.survey(layout, limit)
}

// What each verdict promises about the actual gap at a position, in README.md's terms.
pub fn is_true(verdict: Verdict, actual: F64, required: F64) -> Bool {
  match verdict {
    :clear => actual >= required and actual > 0.0
    :too_close => actual < required
    :collision => actual == 0.0
    :uncertain => true
  }
}

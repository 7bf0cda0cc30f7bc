import ./draft
import ./pairs { Both }
import ./story { Story }

// Reads two drafts. So that a passage fits on one line of a test, " / " also breaks a line.
pub fn drafts_of(old_source: Str, new_source: Str) -> Both<Story> {
  Both {
    old: draft.parse(old_source.replace(" / ", "\n")),
    new: draft.parse(new_source.replace(" / ", "\n")),
  }
}

// A record's version starts at 1, and rises by 1 with each correction. A request names the version
// that its sender read, so that nobody approves or replaces what they haven't seen.
import error

pub fn check_is_current(named: Int, current: Int) {
  claim succeeds == (named == current)

  if named != current {
    fail error.conflict("That isn't the current version, so read it again.")
  }
}

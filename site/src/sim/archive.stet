// Which ended requests are worth keeping. Failures have their own allowance, so that a run of
// successes after an outage doesn't push out the evidence.
import ./ledger { Outcome }

pub const failures_kept = 500
pub const successes_kept = 50

pub type Archive { failed: List<Int> = [], succeeded: List<Int> = [], listed: List<Int> = [] }

pub fn Archive.new() -> Archive { Archive {} }

pub fn Archive.add(edit self, id: Int, outcome: Outcome) {
  edit ids = if outcome == :success { @succeeded } else { @failed }
  ids.push(id)
  if ids.size > (if outcome == :success { successes_kept } else { failures_kept }) { ids.remove(0) }
}

// Returns the latest failures and then successes, each newest first. They're kept at least until
// the next call, so that a list that has been held still on the page can always be opened.
pub fn Archive.list(edit self) -> List<Int> {
  @listed = @failed.reversed() + @succeeded.reversed()
  @listed
}

pub fn Archive.kept(self) -> Set<Int> { Set.of(@failed + @succeeded + @listed) }

test "a listed request is kept until the next list, however many end after it" {
  var archive = Archive()
  archive.add(1, :timeout)
  expect archive.list() == [1]
  for id in 2..=1000 { archive.add(id, :failure) }
  for id in 1001..=2000 { archive.add(id, :success) }
  expect archive.kept().has(1) and not archive.kept().has(500) and archive.kept().has(501)
  expect archive.list().size == 550 and not archive.kept().has(1)
}

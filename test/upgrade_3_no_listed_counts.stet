// Starts the built server on data that was saved by the last build whose permits had no counts. Ann
// had unblinded "at least 1000" on runs 1 and 2, and Rae hadn't looked.
//
// replies.txt has what that build then answered, except that Ann's three lists now have
// the counts 5, 4 and 1, each unlabeled.
import exec
import ./harness { check_as_before, sign_in, start, unpack }

const old_data = embed "old_builds/3_no_listed_counts/saved/"
const old_replies: Str = embed "old_builds/3_no_listed_counts/replies.txt"

fn main() {
  unpack(old_data)
  server = start()
  check_as_before(old_replies, sign_in("/login", "ann"), sign_in("/login", "rae"))
  _ = exec.stop(server, :term, 10s)
}

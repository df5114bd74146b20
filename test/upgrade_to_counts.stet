// Starts the built server on the data in countless_data/, which was saved by the last build whose
// permits had no counts. Ann had unblinded "at least 1000" on runs 1 and 2, and Rae hadn't looked.
//
// countless_replies.txt has what that build then answered, except that Ann's three lists now have
// the counts 5, 4 and 1, each unlabeled.
import exec
import ./harness { check_as_before, sign_in, start, unpack }

const old_data = embed "countless_data/"
const old_replies: Str = embed "countless_replies.txt"

fn main() {
  for (name, packed) in old_data { unpack(name, packed) }
  server = start()
  check_as_before(old_replies, sign_in("/login", "ann"), sign_in("/login", "rae"))
  _ = exec.stop(server, :term, 10s)
}

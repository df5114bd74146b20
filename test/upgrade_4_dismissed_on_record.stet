// Starts the built server on data that was saved by the last build that put dismissed authors on
// record. Bob had joined Ann's "at least 1000" and Cy's "at least 2000" on run 1, and been
// dismissed. Ann had then unblinded hers.
import exec
import json
import ./harness { Version, approve, check, get, sign_in, start, unblind, unpack }

const old_data = embed "old_builds/4_dismissed_on_record/saved/"
const by_ann = "06648c6d041ca893d90a3976b193713f"
const by_cy = Version { plan: "06648c6d043be88df8b5006d4f631412", version: 1 }

fn main() {
  unpack(old_data)
  server = start()
  (cy, rae) = (sign_in("/login", "cy"), sign_in("/login", "rae"))
  approve(cy, rae, by_cy)
  counts = unblind(cy, by_cy)
  check(counts.total == 3 and counts.changed_after_looking, "Bob's saved look doesn't count")

  looks = json.parse(get(rae, "/people/bob/looks"))
  seen = looks.at("items").items().map(item => copy item.at("plan").text())
  check(seen == [by_ann], "Bob's looks have changed")
  _ = exec.stop(server, :term, 10s)
}

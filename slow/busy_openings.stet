// Makes other requests during the largest openings. It needs about 8 GB of memory and 3 GB of disk.
// README.md says how to run it.
import /test/busy

fn main() { busy.run(10_000) }

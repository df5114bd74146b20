// Makes other requests during openings, on the built server.
import ./busy

fn main() { busy.run(100) }

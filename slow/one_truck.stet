// The least that a game can do with the package. release.sh releases it as a game of its own.

import convoy { Schema, Tracker }

fn main() {
  var schema = Schema.new()
  truck = schema.kind("truck")
  var tracker = Tracker(schema)
  _ = tracker.spawn(truck, 1)
  Console.print(tracker.end_tick().hex(16))
}

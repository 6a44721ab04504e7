// The cursor of a list of stations, which names the last station of the page before.
import ./survey { Chainage, Metres }

pub fn write(pipeline: Str, last: Chainage) -> Text { "{pipeline}_{last.text()}" }

// Anything but one of this pipeline's cursors is none, which asks for the first page. That may
// repeat stations, but it skips none.
pub fn read(pipeline: Str, cursor: Str) -> Chainage? {
  claim if cursor == "" { result is none }

  Chainage.of(try Metres.read(try cursor.strip_prefix("{pipeline}_")))
}

pub proof fn reads_back(pipeline: Str, last: Chainage) {
  claim read(pipeline, write(pipeline, last)) == some(last)
}

expect read("north", "") is none
expect read("north", write("north-2", 5)) is none
expect read("north-2", write("north", 5)) is none

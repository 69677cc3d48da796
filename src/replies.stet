// Picks a request's reply out of the lines that the adapter sends.
//
// A reply has to begin its line, with one exception. The reply to a request that failed may have
// been cut off before its line's end, and may come late, just in front of a good one. So each
// failed request lets one later reply follow other bytes.

// `exceptions` counts those that haven't been used yet. They outlast the command that earned them,
// since what's left of a reply can come after the line is opened again.
pub type Replies { exceptions: Int = 0 }

pub fn Replies.new() -> Replies { Replies {} }

pub fn Replies.note_failed_request(edit self) { @exceptions += 1 }

// Returns what follows the tag, if this line has its reply. That uses up an exception if the reply
// doesn't begin the line.
pub fn Replies.accept(edit self, line: [u8], tag: Str) -> List<u8>? {
  (in_front, rest) = line.cut_bytes("{tag} ")
  reply = (try rest).trim_end()
  if not in_front.is_empty() {
    if @exceptions == 0 or not has_status(reply) { return none }
    @exceptions -= 1
  }

  copy reply
}

// A line that only mentions the tag, as the adapter's own log might, has no status after it. Taken
// for a reply, it would count as garbled, and cost a retry though the real one is on its way.
fn has_status(reply: [u8]) -> Bool { reply.starts_with("OK") or reply.starts_with("ERR") }

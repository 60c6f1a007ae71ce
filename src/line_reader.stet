// Reads the lines that a client types. One that's too long ends the connection, unless its first
// word is chat. Then it's skipped, a piece at each call so that news can be sent in between.
import tasks
import server/listener
import ./command

const max_line_size = 256

// It takes this many bytes of a first word to tell chat from a longer one, such as chatter.
const telling_size = "chat ".size

pub type Input =
  | line(List<u8>)
  | long_chat  // All of it has now been skipped.
  | not_yet

// What has been skipped so far of the line that's arriving.
type Skipped = nothing | padding | chat

pub type LineReader { skipped: Skipped = :nothing }

pub fn LineReader.new() -> LineReader { LineReader {} }

// Waits for input, but only until `has_output` is true, which is asked at each wake of `key`.
pub fn LineReader.next(
  edit self,
  edit connection: listener.Connection,
  key: tasks.Notify,
  has_output: concurrent nonblocking fn() -> Bool,
) -> Input {
  input = connection.read_line_or(max_line_size, key, has_output) catch :too_long {
    @skip_piece(edit connection)
    return :not_yet
  }

  line = input else return :not_yet
  if @skipped is :nothing { return :line(line) }

  // That was the end of a long line.
  if @skipped is :padding { insist_on_chat(line) }
  @skipped = :nothing
  :long_chat
}

// Over 256 bytes of one line are waiting. This never skips all of them, so that a pause still
// counts as being within a line.
fn LineReader.skip_piece(edit self, edit connection: listener.Connection) {
  if @skipped is not :chat {
    arrived = connection.buffered().cut('\n').0
    if padding_to_skip(arrived) is some(size) {
      connection.skip(size)
      @skipped = :padding
      return
    }

    insist_on_chat(arrived)
    @skipped = :chat
  }

  connection.skip(max_line_size)
}

// Returns none once there's enough of the first word to judge it. Until then, all that there is of
// it lies in the last few bytes, so those are kept and the rest is padding.
fn padding_to_skip(arrived: [u8]) -> Int? {
  require arrived.size > telling_size
  claim if result is some(size) {
    0 < size < arrived.size and arrived[..size].all(byte => byte.is_space())
  }

  if arrived.trim_start().size >= telling_size { return none }
  arrived.size - telling_size
}

expect padding_to_skip("      chat") == 5
expect padding_to_skip(each("     chat ", "     chatt")) is none

fn insist_on_chat(long_line: [u8]) {
  if command.after_chat(long_line) is none { fail listener.EndReason.too_long }
}

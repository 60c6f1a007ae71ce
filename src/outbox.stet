// What one client has yet to be sent, and what they miss if they're slow to read it.
//
// A client misses others' talk if it would leave over 32 KB waiting to reach them. Output waits in
// two places, and a flood could disconnect a client from either, so the rule is applied at both:
// - `add_talk` counts the outbox, which goes on filling while a send is stuck, and ends the
//   connection if it overflows. The speaker's task runs this, and can't see the reader's socket.
// - `send` counts the socket too, which is closed if it stays full for a minute. Until the socket
//   is full, even a client who reads nothing has an empty outbox.
import server/listener

// A client that falls further behind than this is disconnected.
pub const max_size = 64 << 10

// This leaves the other half for the news.
pub const max_talk_backlog = max_size / 2

fn is_too_far_behind_for_talk(bytes_waiting: Int) -> Bool { bytes_waiting > max_talk_backlog }

// Where one chat lies in an outbox's text.
pub data Span { start: Size, end: Size }

// If `is_last` is set, the connection ends once `text` is sent.
pub data Outbox { text: Text = "", others_talk: List<Span> = [], is_last: Bool = false }

// Adds what the client mustn't miss, which is everything but others' talk.
pub fn Outbox.add(edit self, text: Str) {
  if @is_last { return }
  @is_last = @text.size + text.size > max_size
  @text.add(if @is_last { "You fell too far behind. Goodbye.\n" } else { text })
}

// Adds the whole of another player's chat, or none of it.
pub fn Outbox.add_talk(edit self, chat: Str) {
  end = @text.size + chat.size
  if @is_last or is_too_far_behind_for_talk(end) { return }
  @others_talk.push(Span { start: @text.size, end })
  @text.add(chat)
}

pub fn Outbox.send(self, edit connection: listener.Connection) {
  misses_talk = not @others_talk.is_empty()
    and is_too_far_behind_for_talk(Net.unacked_bytes(connection.socket) + @text.size)
  if misses_talk { connection.send(@without_talk()) } else { connection.send(@text) }
}

pub fn Outbox.without_talk(self) -> Text {
  var kept = "", at = 0
  for chat in @others_talk {
    kept.add(@text[at..chat.start])
    at = chat.end
  }

  kept + @text[at..]
}

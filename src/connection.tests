import ./command { Request }

// A few clients, so that their commands overlap.
type Other = Int where 0 <= it < 3

type Act =
  | join
  | rejoin(owner: Other)
  | leave
  | add
  | remove
  | ask(Request)
  | chat
  | quit
  | reconnect
  | change_connection

fn connect() -> ClientId { shared_state.change(Shared, (state, _) => state.connect()) }

fn take_text(id: ClientId) -> Text {
  shared_state.change(Shared, (state, _) => state.take_outbox(id)).text
}

// These words make a chat of the most lines, and so the most bytes.
const longest_chat: Text = "a {"b".repeat(60)}".repeat(4)[..200]

// Their connections, and the codes that they were last given.
data Others { ids: List<ClientId>, codes: List<Text> }

fn Others.new() -> Others {
  Others { ids: List.filled_by(3, _ => connect()), codes: List.filled(3, "") }
}

fn Others.act(edit self, who: Other, act: Act) {
  id = @ids[who]
  {
    match act {
      :join => run(id, :join("creek", who.zero_pad(16)))
      :rejoin(owner) => run(id, :rejoin("creek", @codes[owner]))
      :leave => run(id, :leave)
      :add => run(id, :seated(:add("thelongestname16")))
      :remove => run(id, :seated(:remove("thelongestname16")))
      :ask(request) => run(id, :seated(request))
      :chat => run(id, :chat(longest_chat))
      :quit => run(id, :quit)
      :reconnect => disconnect(replace(edit @ids[who], connect()))
      :change_connection => {
        @ids[who] = connect()
        run(@ids[who], :rejoin("creek", @codes[who])) catch _ {
          return disconnect(replace(edit @ids[who], id))
        }

        disconnect(id)
      }
    }
  } catch _ {}  // A refusal goes to the sender alone.

  if take_text(@ids[who]).cut_text("rejoin creek ").1 is some(rest) {
    @codes[who] = rest.cut('\n').0
  }
}

// The others repeat their commands with no pause, for as long as that brings ann any news. The rest
// of an outbox is for talk, which lobby.tests checks.
test "whatever others type, and however fast, the news can't fill half of a player's outbox" (
  acts: List<(Other, Act)>,
) with Shared = lobby.new() {
  ann = connect()
  run(ann, :join("creek", "ann"))
  var others = Others(), sent = 0
  loop {
    for (who, act) in acts { others.act(who, act) }
    text = take_text(ann)
    news = text.lines().filter(line => not line.starts_with("<"))
    if news.is_empty() { break }
    sent += news.sum(line => line.size + 1)
    expect sent < outbox.max_size / 2
  }
}

// Three others are seated with a reader. Every 15 seconds they repeat their commands for as long as
// that sends her anything, and she talks all she can. It all reaches her own machine at once, and
// she reads it at 1,000 bytes a second. Even if a prompt came next, she'd have time to spare.
fn expect_reader_keeps_up(acts: [(Other, Act)], minutes: Int) {
  reader = connect()
  run(reader, :join("creek", "thelongestreader"))
  var others = Others(), unread = 0
  for who in 0..3 { others.act(who, :join) }
  for _ in 0..4 * minutes {
    loop {
      before = unread
      run(reader, :chat(longest_chat)) catch _ {}
      unread += take_text(reader).size
      for (who, act) in acts {
        others.act(who, act)
        unread += take_text(reader).size
      }

      expect unread < 100 * 1000
      if unread == before { break }
    }

    _ = tasks.sleep(15s)
    unread = max(unread - 15 * 1000, 0)
  }
}

test "whatever anyone says, a player who reads 1,000 bytes a second is never 100 seconds behind" (
  acts: List<(Other, Act)>,
) with Shared = lobby.new() {
  expect_reader_keeps_up(acts + [(0, :chat), (1, :chat), (2, :chat)], minutes: 5)
}

// A new seat has five chats and 20 rejoins of its own, and a room takes 20 joins a minute.
test "taking seat after seat to talk doesn't leave a slow reader far behind"
    with Shared = lobby.new() {
  set_time_limit(120s)
  var acts = List<(Other, Act)>()
  for who in 0..3 { acts += List.filled(5, (who, :chat)) }
  acts += List.filled(20, (0, :change_connection))
  acts += [(0, :leave), (0, :join)]
  expect_reader_keeps_up(acts, minutes: 30)
}

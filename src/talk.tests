import ./command { Request }

// A few clients, so that their commands overlap.
type Other = Int where 0 <= it < 3

type Act =
  | join
  | rejoin(owner: Other)
  | leave
  | add
  | remove
  | ask(Request)
  | chat
  | quit
  | reconnect

fn connect() -> ClientId { shared_state.change(Shared, (state, _) => state.connect()) }

fn take_text(id: ClientId) -> Text {
  shared_state.change(Shared, (state, _) => state.take_outbox(id)).text
}

// The others repeat their commands with no pause, for as long as that brings ann any news. The rest
// of an outbox is for talk, which lobby.tests checks.
test "whatever others type, and however fast, the news can't fill half of a player's outbox" (
  acts: List<(Other, Act)>,
) with Shared = lobby.new() {
  ann = connect()
  run(ann, :join("creek", "ann"))
  var others = List.filled_by(3, _ => connect()), codes = List<Text>.filled(3, ""), sent = 0
  loop {
    for (who, act) in acts {
      id = others[who]
      {
        match act {
          :join => run(id, :join("creek", who.zero_pad(16)))
          :rejoin(owner) => run(id, :rejoin("creek", codes[owner]))
          :leave => run(id, :leave)
          :add => run(id, :seated(:add("thelongestname16")))
          :remove => run(id, :seated(:remove("thelongestname16")))
          :ask(request) => run(id, :seated(request))
          :chat => run(id, :chat("x".repeat(200)))
          :quit => run(id, :quit)
          :reconnect => disconnect(replace(edit others[who], connect()))
        }
      } catch _ {}  // A refusal goes to the sender alone.

      if take_text(others[who]).cut_text("rejoin creek ").1 is some(rest) {
        codes[who] = rest.cut('\n').0
      }
    }

    text = take_text(ann)
    news = text.lines().filter(line => not line.starts_with("<"))
    if news.is_empty() { break }
    sent += news.sum(line => line.size + 1)
    expect sent < lobby.max_outbox_size / 2
  }
}

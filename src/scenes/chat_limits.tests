// How fast players may chat, and what a flood of talk does to those who read it.
import server/scenarios { checkpoint, close, wait }
import ../main { with_server }
import ./helpers { answer, join, receive, seat, send, wait_since }
import ./replies { ann_and_bob_seated, bad_chat, draft_prompt, said_by, too_fast, word_said_by }

fn chats(texts: [Text]) -> Text { texts.map(text => "chat {text}\n").join("") }

test "a seat has five chats passed on in any 15 seconds, and a refused one doesn't count"
    with scenarios {
  with_server(() => {
    seat("creek", ["ann", "bob"])
    start_ms = checkpoint().at
    expect send("ann", "chat 1\n") == "<ann> 1\n"

    wait_since(start_ms, 10s)
    expect send("ann", chats(["2", "3", "4", "5", "6"]))
      == said_by("ann", ["2", "3", "4", "5"]) + too_fast
    expect send("ann", "chat\n") == bad_chat
    expect send("bob", "chat hi\n") == said_by("ann", ["1", "2", "3", "4", "5"]) + "<bob> hi\n"

    wait_since(start_ms, 16s)
    expect send("ann", chats(["7", "8"])) == "<bob> hi\n<ann> 7\n{too_fast}"

    wait_since(start_ms, 26s)
    expect send("ann", chats(["", "a", "b", "c", "d", "e"]))
      == bad_chat + said_by("ann", ["a", "b", "c", "d"]) + too_fast
    expect receive("bob") == said_by("ann", ["7", "a", "b", "c", "d"])
  })
}

test "neither a new season nor rejoining resets the count of chats, and other commands still work"
    with scenarios {
  with_server(() => {
    rejoin = join("creek", "ann")
    _ = send("bob", "join creek bob\n")
    expect send("ann", "chat Hi.\n".repeat(5) + "start 7\n").count("<ann> Hi.\n") == 5
    close("ann")
    is_ann_first = send("ann", "{rejoin}\n").contains("> Draft a card")
    if not is_ann_first { _ = send("bob", "take 1\n") }
    expect send("ann", "chat Hi.\n").ends_with(too_fast)
    expect send("ann", "look\n").ends_with(draft_prompt)
    expect send("ann", "take 2\n").starts_with("ann takes river ")
  })
}

test "a player who leaves and joins again has five fresh chats" with scenarios {
  with_server(() => {
    seat("creek", ["ann", "bob"])
    (six_chats, five_heard) = ("chat Hi.\n".repeat(6), "<bob> Hi.\n".repeat(5))
    expect send("bob", six_chats) == five_heard + too_fast
    _ = send("bob", "leave\njoin creek bob\n")
    expect send("bob", six_chats) == five_heard + too_fast
    expect receive("ann") == "{five_heard}bob leaves.\nbob joins. {ann_and_bob_seated}{five_heard}"
  })
}

test "players who keep up miss no talk, however much there is" with scenarios {
  with_server(() => {
    seat("creek", ["ann", "bob"])
    remarks = List.filled_by(1000, i => i.zero_pad(200))
    var heard = ""
    for five in remarks.chunks(5) {
      _ = send("ann", chats(five))
      heard.add(send("bob", "\n"))  // Without the blank line, he'd be silent for too long.
      wait(15s)
    }

    expect heard == remarks.map(remark => word_said_by("ann", remark)).join("")
  })
}

test "a flood of talk can't cost a player who is slow to read their seat or their turn"
    with scenarios {
  with_server(() => {
    speakers: List<Str> = ["ann", "cy", "di"]
    seat("creek", speakers + ["bob"])
    remark = "x".repeat(200)

    // This is more than bob's connection and outbox hold together.
    for _ in 0..67 {
      for speaker in speakers {
        expect send(speaker, "chat {remark}\n".repeat(5))
          .ends_with(word_said_by(speaker, remark).repeat(5))
      }

      wait(15s)
    }

    for speaker in ["cy", "di"] { _ = send(speaker, "quit\n") }
    wait(100s)
    expect receive("ann").ends_with("cy leaves.\ndi leaves.\n")
    _ = send("ann", "start 7\ntake 1\n")
    var news = receive("bob")
    for speaker in speakers { news = news.replace(word_said_by(speaker, remark), "") }
    expect news.starts_with("cy leaves.\ndi leaves.\n\n== Round 1 of 7")
    expect news.ends_with(draft_prompt)

    _ = send("ann", "chat Sorry.\n")
    expect send("bob", "take 2\n").starts_with("<ann> Sorry.\nbob takes river ")
  })
}

// Shows 960 bytes a second. Whatever else has arrived waits on the player's own machine, where the
// server can't see it.
data SlowTerminal {
  player: Text,
  last_ms: Int,
  arrived: Text = "",
  shown: Int = 0,
  answered: Int = 0,
}

// Shows what there has been time for, and answers any prompt in that at once.
fn SlowTerminal.go_on(edit self) {
  now_ms = checkpoint().at
  @shown = min(@arrived.size, @shown + (now_ms - @last_ms) * 960 / 1000)
  @last_ms = now_ms
  whole_lines = @arrived[@answered..@shown].cut_last('\n')
  move = if whole_lines.1 is none { none } else { answer(whole_lines.0) }
  if move is not none { @answered += whole_lines.0.size }
  @arrived.add(send(@player, move else ""))
}

test "a flood of talk doesn't make a player with a slow terminal run out of time" with scenarios {
  with_server(() => {
    seat("creek", ["ann", "bob"])
    flood = "chat {"x".repeat(200)}\n".repeat(200)
    var ann = SlowTerminal { player: "ann", last_ms: checkpoint().at }
    var news = send("bob", "start 7\n")
    for _ in 0..200 {
      next_second = checkpoint().at + 1000
      news = send("bob", (answer(news) else "") + flood)
      ann.go_on()
      expect ann.arrived.count("out of time") == 0
      if ann.arrived[..ann.shown].contains("The season is over") { return }
      wait(Duration.from_ms(max(next_second - checkpoint().at, 0)))
    }

    panic("the season didn't end")
  })
}

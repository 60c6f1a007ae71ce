// The two minutes that a turn lasts.
import server/scenarios { wait }
import ../game
import ../main { with_server }
import ./helpers { Season, answer, join, receive, seat, send, start_season }
import ./replies { draft_prompt }

test "a turn lasts two minutes, and nothing but a move winds the clock" with scenarios {
  with_server(() => {
    Season { first, second, .. } = start_season()
    wait(110s)
    expect send(first, "take 9\nlook\n").ends_with(draft_prompt)
    expect receive(second) == ""
    wait(10s)
    expect receive(second).starts_with("{first} is out of time.\n{first} takes swim ")

    wait(110s)
    expect send(second, "take 3\n").starts_with("{second} takes river ")
    wait(110s)
    expect receive(second) == ""
  })
}

test "each room has a clock of its own, and rejoining doesn't wind it" with scenarios {
  with_server(() => {
    rejoin = join("lake", "cy")
    _ = send("di", "join lake di\nstart 7\n")
    wait(60s)
    _ = start_season()
    expect send("new", "{rejoin}\n").contains("cy is back.")
    wait(61s)
    expect receive("di").count("is out of time.") == 1
    expect receive("ann") == ""
  })
}

test "a player who waited long for a friend still gets two minutes for a turn" with scenarios {
  with_server(() => {
    seat("creek", ["ann"])
    wait(29m)
    _ = send("bob", "join creek bob\nstart 7\ntake 1\n")
    expect receive("ann").ends_with(draft_prompt)
    wait(90s)
    expect send("ann", "take 2\n").starts_with("ann takes river ")
  })
}

test "a player who never reads or moves can't stop the season" with scenarios {
  with_server(() => {
    _ = start_season()
    var log = "", news = send("ann", "look\n")
    for _ in 0..100 {
      if log.contains("The season is over") { break }
      reply = answer(news)
      if reply is none { wait(2m) }
      news = send("ann", reply else "")
      log.add(news)
    }

    expect log.contains("The season is over") and log.contains("bob is out of time.")
    expect not log.contains("ann is out of time.")
  })
}

// These stop a little short of half an hour and of two minutes, since a scene's reads take time.
type SecondsWaited = Int where 0 <= it <= 29 * 60
type SecondsThinking = Int where 0 <= it <= 105

// A client may send the first few bytes of a move before its player stops to think.
type BytesAhead = Int where 0 <= it <= 4

test "players who answer each prompt in time make all of their own moves" (
  count: game.PlayerCount,
  waited: SecondsWaited,
  thinking: SecondsThinking,
  ahead: BytesAhead,
) with scenarios {
  with_server(() => {
    names: List<Str> = ["ann", "bob", "cy", "di"]
    players = names[..count]
    seat("creek", players)
    wait(Duration.from_seconds(waited))
    var unread = players.map(player => if player == "ann" { send(player, "start\n") } else { "" })
    for _ in 0..100 {
      for i, player in players { unread[i].add(receive(player)) }
      expect unread.all(news => not news.contains(" leaves.") and not news.contains("out of time"))
      expect unread.all(news => not news.contains("Goodbye"))
      if unread.all(news => news.contains("The season is over")) { return }

      moves = unread.map(news => answer(news))
      for i, player in players {
        unread[i] = if moves[i] is some(move) { send(player, move[..ahead]) } else { "" }
      }

      wait(Duration.from_seconds(thinking))
      for i, player in players {
        if moves[i] is some(move) { unread[i].add(send(player, move[ahead..])) }
      }
    }

    panic("the season didn't end")
  })
}

// Players whose connections end during a season, and their two minutes to come back.
import server/scenarios { close, wait, write_bytes, write_bytes_until }
import ../main { with_server }
import ./helpers { Season, answer, play_out, receive, seat, send, start_season }
import ./replies { cut_off_news, draft_prompt, left_news, lone_advice, no_such_seat, under_way }

test "a player who is cut off and comes back has lost no move" with scenarios {
  is_line_too_long = each(false, true)
  with_server(() => {
    creek = start_season()
    Season { first, second, .. } = creek
    creek.wait_until(10s)
    if is_line_too_long { expect write_bytes(first, "x".repeat(300), 1s).is_closed() }
    close(first)
    creek.wait_until(39s)
    expect receive(second) == cut_off_news(first)

    creek.wait_until(40s)
    reply = creek.rejoin(first)
    expect reply.contains("{first} is back.\n") and receive(second) == "{first} is back.\n"
    expect [1, 2, 3].all(number => reply.contains("[{number}]"))
    expect send(first, "take 3\n").starts_with("{first} takes river ")
  })
}

test "a player who is dropped for not reading is cut off too" with scenarios {
  with_server(() => {
    creek = start_season()
    Season { first, second, .. } = creek
    _ = write_bytes_until(first, "rules\n".repeat(200), 0s, _ => true)
    creek.wait_until(100s)
    expect receive(second) == cut_off_news(first)
    close(first)
    expect creek.rejoin(first).ends_with(draft_prompt)
  })
}

test "a cut-off player's turn can run out, and after two minutes they leave" with scenarios {
  with_server(() => {
    creek = start_season()
    Season { first, second, .. } = creek
    creek.wait_until(30s)
    close(first)
    creek.wait_until(119s)
    expect receive(second) == cut_off_news(first)
    creek.wait_until(121s)
    news = receive(second)
    expect news.starts_with("{first} is out of time.\n{first} takes ")
      and news.contains("Cards:  [2] ")

    creek.wait_until(130s)
    expect send(second, "take 2\n").ends_with("Waiting for {first}.\n")
    creek.wait_until(148.9s)
    expect receive(second) == ""
    creek.wait_until(151s)
    later = receive(second)
    expect later.starts_with("{left_news(first)}{first} swims from f5 to ")
    expect later.ends_with("swim SQUARE, or stay\n")

    creek.wait_until(3m)
    expect creek.rejoin(first).contains("{first} is back.\n")
  })
}

test "being cut off again starts a new two minutes, but not a new turn" with scenarios {
  with_server(() => {
    creek = start_season()
    Season { first, second, .. } = creek
    creek.wait_until(10s)
    close(first)
    creek.wait_until(1m)
    _ = creek.rejoin(first)
    creek.wait_until(110s)
    close(first)
    creek.wait_until(121s)
    expect receive(second).starts_with(
      "{cut_off_news(first)}{first} is back.\n{cut_off_news(first)}{first} is out of time.\n"
    )

    creek.wait_until(228.9s)
    expect receive(second) == ""
    creek.wait_until(231s)
    expect receive(second) == left_news(first)
  })
}

test "a season is kept as it was while all of its players are cut off" with scenarios {
  with_server(() => {
    creek = start_season()
    players = [creek.first, creek.second]
    creek.wait_until(5s)
    boards = players.map(player => send(player, "look\n"))
    creek.wait_until(10s)
    for player in players { close(player) }
    creek.wait_until(1m)
    expect send("cy", "join creek cy\n").ends_with(under_way)

    creek.wait_until(90s)
    for player in players { _ = creek.rejoin(player) }
    for player in players { _ = receive(player) }
    expect players.map(player => send(player, "look\n")) == boards
  })
}

test "a room waits for a cut-off player after the others have left" with scenarios {
  with_server(() => {
    creek = start_season()
    Season { first, second, .. } = creek
    creek.wait_until(10s)
    close(first)
    creek.wait_until(20s)
    _ = send(second, "leave\n")
    creek.wait_until(1m)
    _ = creek.rejoin(first)
    news = send(first, "take 2\n")
    expect news.starts_with("{first} takes river ") and news.contains("{second} takes swim ")
    expect news.ends_with("swim SQUARE, or stay\n")
  })
}

test "a room that nobody comes back to ends" with scenarios {
  with_server(() => {
    creek = start_season()
    players = [creek.first, creek.second]
    creek.wait_until(10s)
    for player in players { close(player) }
    creek.wait_until(135s)
    for player in players { expect creek.rejoin(player).ends_with(no_such_seat) }

    expect send("cy", "join creek cy\n").ends_with("cy joins. Seated: cy. {lone_advice}\n")
  })
}

test "a season goes on without a player who stays cut off, and ends when all do" with scenarios {
  with_server(() => {
    Season { first, second, .. } = start_season()
    _ = send(first, "take 1\n")
    close(first)
    wait(10s)
    expect send(second, "take 2\n").ends_with("Waiting for {first}.\n")
    wait(112s)
    expect receive(second).starts_with("{left_news(first)}{first} swims from f5 to ")
    expect play_out([second]).ends_with("Seated: {second}. {lone_advice}\n")

    seat("creek", [first])
    expect send(first, "start\n").contains("== Round 1 of 7")
    close(first)
    close(second)
    wait(121s)
    expect send("cy", "join creek cy\n").contains("Seated: cy.")
  })
}

test "a player who keeps being cut off and coming back can't stop the season" with scenarios {
  with_server(() => {
    creek = start_season()
    var log = "", news = send("ann", "look\n"), drops = 0
    for _ in 0..100 {
      if log.contains("The season is over") { break }
      reply = answer(news)
      if reply is none {
        close("bob")
        wait(61s)
        _ = creek.rejoin("bob")
        drops += 1
      }

      news = send("ann", reply else "")
      log.add(news)
    }

    expect log.contains("The season is over") and drops == 2 * log.count("bob is out of time.")
    expect not log.contains("ann is out of time.") and not log.contains("bob leaves.")
  })
}

// Leaving a season on purpose, and what the rules say of it.
import server/scenarios { close }
import ../main { with_server }
import ./helpers {
  Absence, Season, ask_as_stranger, join, receive, rejoin_line, send, start_season,
}
import ./replies { draft_prompt, left_news, no_such_seat }

test "leaving or quitting during a season takes effect at once" with scenarios {
  line = each("leave\n", "quit\n")
  with_server(() => {
    creek = start_season()
    Season { first, second, .. } = creek
    creek.wait_until(10s)
    _ = send(first, line)
    close(first)
    news = receive(second)
    expect news.starts_with("{left_news(first)}{first} takes swim ")
      and news.contains("Cards:  [2] ")
    expect news.ends_with(draft_prompt)

    _ = send(second, line)
    expect send("cy", "join creek cy\n").contains("Seated: cy.")
  })
}

const leaving_rule = "If you leave, the computer plays your dolphin until you rejoin."
const last_to_leave_rule = "But a season ends as soon as every person in it has left."

test "the rules warn a lone player that leaving ends the season" with scenarios {
  with_server(() => {
    rules = ask_as_stranger("rules")
    expect rules.replace("\n", " ").contains("{leaving_rule} {last_to_leave_rule}")
    expect rules.lines().all(line => line.size <= 78)

    rejoin = rejoin_line(send("ann", "join creek ann\nadd flip\nstart 7\nleave\n"))
    expect send("ann", "{rejoin}\n") == no_such_seat
  })
}

test "whoever else is in a season, the rules say what comes of leaving it" with scenarios {
  friend = each(Absence.all)
  has_computer = each(false, true)
  with_server(() => {
    rules = ask_as_stranger("rules").replace("\n", " ")
    names: List<Text> = ["ann", "bob"]
    rejoin_lines = names.map(name => join("creek", name))
    _ = send("ann", if has_computer { "add flip\nstart 7\n" } else { "start 7\n" })
    match friend {
      :stays => {}
      :leaves => _ = send("bob", "leave\n")
      :quits => _ = send("bob", "quit\n")
      :is_cut_off => close("bob")
      :comes_back => _ = send("bob", "leave\n{rejoin_lines[1]}\n")
    }

    is_kept = send("ann", "leave\n{rejoin_lines[0]}\n").contains("ann is back.")
    expect is_kept == (friend is not :leaves | :quits)
    expect rules.contains(if is_kept { leaving_rule } else { last_to_leave_rule })
  })
}

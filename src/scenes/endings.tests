// The end of a season, for players who are away when it comes.
import server/scenarios { close, wait }
import ../main { with_server }
import ./helpers {
  Absence, answer, ask_as_stranger, join, play_out, receive, seat, send, start_season,
}
import ./replies { already_seated, ending_in, lone_advice, no_free_seat, no_such_seat, not_seated }

// Plays until only the season's last say is left. Returns who has that say, and then the other.
fn reach_last_say() -> (Text, Text) {
  var says = 0
  for _ in 0..100 {
    for (player, other) in [("ann", "bob"), ("bob", "ann")] {
      move = answer(send(player, "look\n").cut_last('=').1 else "") else continue
      if move.starts_with("river") { says += 1 }
      if says == 7 { return (player, other) }
      _ = send(player, move)
    }
  }

  panic("the season didn't reach its last say")
}

test "a season's end gives up a cut-off player's seat, and a room with nobody connected"
    with scenarios {
  is_other_cut_off = each(false, true)
  with_server(() => {
    creek = start_season()
    (sayer, other) = reach_last_say()
    wait(1m)
    close(sayer)
    if is_other_cut_off { close(other) }
    wait(62s)
    reply = creek.rejoin(sayer)
    expect reply.ends_with(no_such_seat)
    expect reply.contains("The season is over") == not is_other_cut_off
    if is_other_cut_off {
      expect send(sayer, "rooms\n") == no_free_seat
      expect send("cy", "join creek cy\n").contains("Seated: cy.")
    } else {
      expect receive(other).ends_with("Seated: {other}. {lone_advice}\n")
      wait(2m)
      expect receive(other) == ""
    }
  })
}

test "a player who is cut off as a season ends is told who won, until the next one ends"
    with scenarios {
  with_server(() => {
    creek = start_season()
    (sayer, other) = reach_last_say()
    close(other)
    ending = ending_in(send(sayer, "river 0\n"))
    _ = receive(other)
    for _ in 0..2 { expect creek.rejoin(other) == ending + no_such_seat }
    expect send(other, "rejoin creek {"0".repeat(32)}\n") == no_such_seat
    expect send(other, "look\n") == not_seated
    expect receive(sayer) == ""

    expect send(other, "join creek {other}\n").contains("{other} joins. Seated: {sayer}, {other}.")
    expect creek.rejoin(other) == already_seated
    _ = send(other, "start\n")
    expect ask_as_stranger(creek.rejoin_lines[other]) == ending + no_such_seat
    _ = play_out([other, sayer])
    expect ask_as_stranger(creek.rejoin_lines[other]) == no_such_seat
  })
}

test "a player whose leaving ends the season is told who won" with scenarios {
  with_server(() => {
    creek = start_season()
    (sayer, other) = reach_last_say()
    expect send(sayer, "leave\n") == "You leave the room.\n"
    expect creek.rejoin(sayer) == ending_in(receive(other)) + no_such_seat
  })
}

test "an ending keeps no room alive, and isn't for someone who lost their seat after it"
    with scenarios {
  with_server(() => {
    creek = start_season()
    (sayer, other) = reach_last_say()
    close(other)
    _ = send(sayer, "river 0\n")
    seat("creek", ["cy"])
    close(sayer)
    expect ask_as_stranger(creek.rejoin_lines[sayer]) == no_such_seat

    _ = send("cy", "leave\n")
    expect ask_as_stranger("rooms") == no_free_seat
    expect ask_as_stranger(creek.rejoin_lines[other]) == no_such_seat
    seat("creek", ["cy"])
    expect ask_as_stranger(creek.rejoin_lines[other]) == no_such_seat
  })
}

// A season takes about this many passes, in each of which every player reads or moves.
type Pass = Int where 0 <= it < 100

test "however and whenever players go, each of them can read how the season ended" (
  absences: [(Absence, Pass); 3],
) with scenarios {
  with_server(() => {
    names: List<Text> = ["bob", "cy", "di", "ann"]
    rejoin_lines = names.map(name => join("creek", name))
    var heard = List<Text>.filled(4, ""), unanswered = List<Text>.filled(4, "")
    var is_away = [false; 4], pass = 0
    unanswered[3] = send("ann", "start 7\n")
    while not heard[3].contains("The season is over") {
      expect pass < 300
      for i, name in names {
        if is_away[i] { continue }
        unanswered[i] = send(name, answer(unanswered[i]) else "")
        heard[i].add(unanswered[i])
      }

      if unanswered.all(news => news.is_empty()) { wait(1m) }
      for i, (absence, at) in absences {
        if at != pass or absence is :stays { continue }
        match absence {
          :leaves => heard[i].add(send(names[i], "leave\n"))
          :quits => heard[i].add(send(names[i], "quit\n"))
          else => heard[i].add(receive(names[i]))
        }

        close(names[i])
        is_away[i] = absence is not :comes_back
        unanswered[i] = if is_away[i] { "" } else { send(names[i], "{rejoin_lines[i]}\n") }
        heard[i].add(unanswered[i])
      }

      pass += 1
    }

    ending = ending_in(heard[3])
    for i in 0..3 {
      if not is_away[i] { heard[i].add(receive(names[i])) }
      if heard[i].contains(ending) { continue }
      expect ask_as_stranger(rejoin_lines[i]) == ending + no_such_seat
    }
  })
}

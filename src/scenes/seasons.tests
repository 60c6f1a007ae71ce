// Playing a season, from the draft to the scores.
import server/scenarios
import ../main { with_server }
import ./helpers { Season, play_out, receive, seat, send, start_season }
import ./replies { draft_prompt, not_seated, not_started, too_few_players, under_way }

test "a season needs a seat and a friend, and takes no latecomers" with scenarios {
  with_server(() => {
    expect send("cy", "start\n").ends_with(not_seated)
    seat("lake", ["cy"])
    expect send("cy", "start\n") == too_few_players
    expect send("cy", "stay\n") == not_started
    expect send("cy", "leave\n") == "You leave the room.\n"

    _ = start_season()
    expect send("cy", "join creek cy\n") == under_way
    expect send("ann", "start\n") == under_way
  })
}

test "a round goes from the draft to the hunt" with scenarios {
  with_server(() => {
    Season { first, second, .. } = start_season()
    expect send(second, "take 1\n") == "! It isn't your turn.\n"
    expect send(first, "map 3\n").starts_with("With the river at level 3:\n")
    expect send(first, "take 1\n").starts_with("{first} takes swim ")
    expect send(second, "take 2\n").contains("{second} takes river ")
    expect send(first, "swim g5\n").ends_with("! That square isn't under water.\n")
    expect send(first, "swim c5\n") == "{first} swims from f5 to c5.\nWaiting for {second}.\n"
    expect send(second, "stay\n").contains("> Move the river from level 3")

    news = send(second, "river -1\n")
    expect news.contains("The river falls to 2 (3 by itself, {second} -1).\n")
    expect news.contains("{first} is stranded, and catches nothing.\n")
    expect news.contains("{second} hunts alone")
    expect news.contains("is {first}, at c5 with 0 fish, stranded\n")
  })
}

test "README.md's example plays a round" with scenarios {
  with_server(() => {
    opening = send("ann", "join creek ann\nadd flip\nstart 7\n")
    expect opening.contains("The river is at level 6. With no says it falls to 3.\n")
    expect opening.contains("A is ann, at f5 with 0 fish\n") and opening.ends_with(draft_prompt)
    card = if opening.contains("[2]") { 2 } else { 3 }
    expect send("ann", "take {card}\n").ends_with("swim SQUARE, or stay\n")
    expect send("ann", "stay\n").contains("> Move the river from level 3")
    news = send("ann", "river -1\n")
    expect news.contains("ann -1") and news.contains("== Round 2 of 7, forest 7 ==")
  })
}

test "a map floods the squares below the level that was asked for, and moves nothing"
    with scenarios {
  with_server(() => {
    _ = start_season()
    board = send("ann", "look\n")
    for level in 1..=7 {
      rows = send("ann", "map {level}\n").lines().filter(line => line.ends_with("|"))
      expect rows.size == 9
      for row in rows {
        for cell in row.bytes[3..][..12 * 6].chunks(6) {
          expect cell.has('~') == (Int(cell[0]) - '0' < level)
        }
      }
    }

    expect send("ann", "look\n") == board
    expect receive("bob") == ""
  })
}

test "four players finish a season, whose totals add up, and can start another" with scenarios {
  with_server(() => {
    players: List<Str> = ["ann", "bob", "cy", "di"]
    seat("creek", players)
    _ = send("ann", "start\n")
    log = play_out(players)
    for player in players {
      catches = log.lines()
        .filter(line => line.starts_with("{player} shares"))
        .filter_map(line => (try line.words().get(6)).to_int())
      expect catches.size == 7
      expect log.contains("{player} caught {catches.sum()} fish.\n")
    }

    expect send("bob", "start\n").contains("== Round 1 of 7")
  })
}

test "the same seed grows the same forest, but its cards and shoals can't be foreseen"
    with scenarios {
  with_server(() => {
    openings = List.filled_by(6, i => {
      seat("r{i}", ["a{i}", "b{i}"])
      send("a{i}", "start 7\n")
    })

    floors = openings.map(opening => {
      rows = opening.lines().filter(line => line.ends_with("|"))
      rows.map(row => List.filled_by(12, column => row[3 + 6 * column]))
    })

    expect floors[0].size == 9 and floors.all(floor => floor == floors[0])
    for start in ["Cards:", "The river:"] {
      lines: List<Text> = openings.filter_map(
        opening => copy try opening.lines().first_where(line => line.starts_with(start))
      )
      expect Set.of(lines).size > 1
    }
  })
}

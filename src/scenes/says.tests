// Says in the river, which are secret and are all given at once.
import tasks
import server/scenarios { close, wait }
import ../main { with_server }
import ./helpers { join, receive, seat, send }

// Has ann start a season for four, and plays up to its first says. Returns the players in the order
// of play. All but the last hold river cards.
fn reach_says() -> List<Text> {
  order: List<Text> = send("ann", "start 7\n")
    .lines()
    .filter(line => line.ends_with(" with 0 fish"))
    .filter_map(line => copy (try line.words().get(2)).trim_suffix(","))
  for i, player in order { _ = send(player, "take {5 - i}\n") }
  for player in order { _ = send(player, "stay\n") }
  for player in order { _ = receive(player) }
  order
}

test "nobody is told a say as players leave, rejoin and run out of time" with scenarios {
  amount = each("-1", "0", "+1")
  with_server(() => {
    names: List<Str> = ["ann", "bob", "cy", "di"]
    rejoin_lines = Map.of(names, name => (name, join("creek", name)))
    [sayer, leaver, idler, swimmer] = reach_says() else panic("four are playing")
    before = send(swimmer, "look\n").cut_text("Waiting for").0

    expect send(sayer, "river {amount}\n") == "{sayer} has had a say.\n"
    _ = send(sayer, "quit\n")
    _ = send(leaver, "quit\n")
    wait(10s)
    close(idler)
    expect send("new", "{rejoin_lines[sayer]}\n")
      .ends_with("{sayer} is back.\n{before}Waiting for {idler}.\n")
    wait(110s)
    (secret, revealed) = receive(swimmer).cut_text("The river ")
    expect secret == """
      {sayer} has had a say.
      {sayer} leaves.
      The computer plays for {sayer}.
      {leaver} leaves.
      The computer plays for {leaver}.
      {leaver} has had a say.
      {idler} is cut off, and has two minutes to come back.
      {sayer} is back.
      {idler} is out of time.
      {idler} has had a say.

      """
    expect revealed is some(text)
      and text.contains("(3 by itself, {sayer} {amount}, {leaver} 0, {idler} 0).")
  })
}

test "says that race a quit are each counted once, and the river moves once" with scenarios {
  with_server(() => {
    seat("creek", ["ann", "bob", "cy", "di"])
    [eager, other, leaver, swimmer] = reach_says() else panic("four are playing")
    _ = simulate(
      only: [],
      () => tasks.all(
        () => send(eager, "river +1\nriver -1\n"),
        () => send(other, "river +1\n"),
        () => send(leaver, "quit\n"),
      ),
    )

    news = receive(swimmer)
    expect news.count("has had a say.") == 3 and news.count("by itself") == 1
    expect news.contains("The river falls to 5 (3 by itself, ")
  })
}

test "says that race a disconnect are each counted once, and the river waits" with scenarios {
  with_server(() => {
    seat("creek", ["ann", "bob", "cy", "di"])
    [eager, other, dropped, swimmer] = reach_says() else panic("four are playing")
    _ = simulate(
      only: [],
      () => tasks.all(
        () => send(eager, "river +1\nriver -1\n"),
        () => send(other, "river +1\n"),
        () => close(dropped),
      ),
    )

    secret = receive(swimmer)
    expect secret.count("has had a say.") == 2 and not secret.contains("by itself")
    wait(2m)
    news = receive(swimmer)
    expect news.count("has had a say.") == 1 and news.count("by itself") == 1
    expect news.contains("The river falls to 5 (3 by itself, ")
  })
}

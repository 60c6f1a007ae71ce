// A rule about several steps of a room. Nothing calls this: `stet prove` proves it.
part of room

// A player who is back within two minutes, and before the turn runs out, finds the game and its
// deadline as they were.
pub fn loses_nothing(
  take room: Room,
  client: ClientId,
  cut_off_at: MonotonicTime,
  back_at: MonotonicTime,
) -> ProofOnly<Bool> {
  require room.is_under_way() and back_at < cut_off_at + 2m and not room.is_overdue(back_at)
  require not room.is_any_wait_over(back_at)  // Moves would be made for another who is given up on.
  claim result

  var after = copy room, mail = List<Message>()
  after.disconnect(client, cut_off_at, edit mail)
  after.end_waits(back_at, edit mail)
  after.enforce_clock(back_at, edit mail)
  proof_only(identical(after.season, room.season) and not after.is_deserted())
}

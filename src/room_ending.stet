// The end of a season, which a room keeps for those who were away.
part of room

// How a season ended, and the codes of those who lost their seats without being told.
data Ending { text: Text, missed_codes: List<Text> }

// Keeps the news of a season's end for those who are away, and so are about to lose their seats.
fn Room.keep_ending(edit self, news: Str) {
  text = news.trim_start()  // Its blank line set it off from the last hunt, which isn't kept.
  missed_codes = @players.filter_map(player => if player.is_away() { player.code } else { none })
  @last_ending = Ending { text, missed_codes }
}

fn Room.end_season(edit self, edit mail: List<Message>) {
  @season = none
  @players.retain(player => not player.is_away())
  @announce(@seating(), edit mail)
}

// How the last season ended, if the seat that had this code went as it did.
pub fn Room.ending_missed_by(self, code: Str) -> Text? {
  ending = try @last_ending
  was_missed = ending.missed_codes.any(missed => sha256.constant_time_eq(missed, code))
  if was_missed { ending.text } else { none }
}

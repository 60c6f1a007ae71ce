// The end of a season, which a room keeps for those who were away.
part of room

// How a season ended, and the codes of those who lost their seats without being told.
data Ending { text: Text, missed_codes: List<Text> }

// Keeps the news of a season's end for those who are away, and so are about to lose their seats.
fn Room.keep_ending(edit self, news: Str) {
  @last_ending = Ending {
    text: news.trim_start(),  // Its blank line set it off from the last hunt, which isn't kept.
    missed_codes: @players.filter_map(player => if player.presence is :cut_off(_) | :left {
      player.code
    } else {
      none
    }),
  }
}

fn Room.end_season(edit self, edit mail: List<Message>) {
  @season = none
  @players.retain(player => player.presence is :connected(_) | :computer)
  @announce(@seating(), edit mail)
}

// How the last season ended, if the seat that had this code went as it did.
pub fn Room.ending_missed_by(self, code: Str) -> Text? {
  ending = try @last_ending
  was_missed = ending.missed_codes.any(missed => sha256.constant_time_eq(missed, code))
  if was_missed { ending.text } else { none }
}

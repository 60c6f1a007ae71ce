// Talk in a room: who is sent a chat, and how fast they may come.
part of room

// A prompt waits behind all the talk before it. Four seats at this pace send under 450 bytes a
// second.
const chat_limit = WindowLimit { n: 5, per: 15s }

// Each new seat brings five more chats, so leaving and joining would get around that pace. Seats
// that are under 15 seconds old share this limit too. It keeps talk, and all the news of coming and
// going, under 1,000 bytes a second.
const newcomers_chat_limit = WindowLimit { n: 200, per: 5m, exact: 200 }

pub fn Room.chat(
  edit self,
  client: ClientId,
  remark: Remark,
  now: MonotonicTime,
  edit mail: List<Message>,
) {
  claim differs_only_in_talk(old self, self)

  // It only adds to the mail, and adds nothing if it's refused.
  claim if succeeds { mail == old mail + added_to(old mail, mail) } else { mail == old mail }

  // Talk goes to everyone who is connected in this room, and to nobody else.
  claim if succeeds {
    every player in @players {
      if player.presence is :connected(to) {
        added_to(old mail, mail).any(message => message.to == to)
      }
    }
  }

  claim if succeeds {
    every message in added_to(old mail, mail) {
      @players.any(player => player.presence == :connected(message.to))
    }
  }

  // Each of them gets the whole chat in one message.
  claim if succeeds {
    any speaker in @players {
      speaker.presence == :connected(client) and every message in added_to(old mail, mail) {
        message.text == speech.quote(speaker.name, remark)
      }
    }
  }

  // A screen of 80 columns shows who spoke on every row.
  claim if succeeds {
    any speaker in @players {
      speaker.presence == :connected(client) and every message in added_to(old mail, mail) {
        has_label_on_every_row(message.text, "<{speaker.name}> ")
      }
    }
  }

  // Nothing in it can write over that name, or run on into the next message.
  claim if succeeds {
    every message in added_to(old mail, mail) { is_plain_lines(message.text) }
  }

  seat = @seat_of(client)
  @count_chat(seat, now)
  @announce(speech.quote(@players[seat].name, remark), edit mail)
}

// Counts a chat against each limit that applies to it, or else refuses it and counts it in none.
fn Room.count_chat(edit self, seat: Seat, now: MonotonicTime) {
  claim differs_only_in_talk(old self, self)

  is_newcomer = now - @players[seat].joined_at < chat_limit.per
  if is_newcomer and @newcomers_chats.remaining(newcomers_chat_limit, now) == 0 {
    fail Refusal.too_many_chats
  }

  if @players[seat].chats.try_take(chat_limit, now) is :wait(_) { fail Refusal.too_many_chats }
  if is_newcomer { _ = @newcomers_chats.try_take(newcomers_chat_limit, now) }
}

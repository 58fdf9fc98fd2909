// Packs ten minutes of a mailing, and reads it back as an analyst would.

import mailtimes { Archive, Event, Kind, Link }

const start = Moment.from_seconds(1_799_398_800)
const messages = 30_000

data Mailing { events: List<Event> = [], links: List<Link> = [] }

// Sends 50 messages a second. Every 20th is delayed, and is accepted five minutes later.
fn send_mailing() -> Mailing {
  var mailing = Mailing {}
  for message in 0..messages {
    sent = start + 20ms * message
    latency = 80ms + 1ms * (message * 7919 % 150)
    if message % 20 == 0 {
      mailing.add_message([
        (:attempt, sent),
        (:delay, sent + latency),
        (:attempt, sent + 5m),
        (:acceptance, sent + 5m + latency),
      ])
    } else {
      mailing.add_message([(:attempt, sent), (:acceptance, sent + latency)])
    }
  }

  mailing
}

// Links each of a message's events to the one before it.
fn Mailing.add_message(edit self, history: [(Kind, Moment)]) {
  for at, (kind, time) in history {
    if at > 0 {
      @links.push(Link { earlier: @events.size - 1, later: @events.size })
    }

    @events.push(Event { kind, time })
  }
}

fn main() {
  mailing = send_mailing()
  saved = copy mailtimes.pack(mailing.events, mailing.links, 500ms).bytes()
  Console.print("{mailing.events.size.with_commas()} times were packed into {saved.size} bytes.")

  archive = Archive.open(saved)
  for kind in Kind.all {
    Console.print("{kind.name}, by 5 minutes: {archive.histogram(kind, start, 5m, 3)}")
  }

  times = archive.unpack(mailing.events.map(event => event.kind))
  Console.print("The first message:")
  for row, event in mailing.events[..4] {
    Console.print("  {event.kind.name.pad_end(10)} {event.time} is now {times[row]}")
  }
}

// What a node did with one message, as whoever drives the cluster sees it.
import ./client { Answer, Client, Listing }
import ./key { Key }
import ./message { Change, Message, ToClient, ToServer }
import ./server { Server }

pub data Reaction {
  sent: List<Message> = [],
  progress: Progress? = none,
  has_overflowed: Bool = false,
  has_underflowed: Bool = false,
}

// All that counts as getting something done. A run gives up if it goes too long without any.
pub type Progress =
  | answered(Answer)
  // A part of a scan was newly answered, and others are still lacking.
  | partly_scanned
  | scanned(Listing)
  // A split or a rejoin has begun, and moves these keys.
  | handed_over(Change, List<Key>)
  // The servers that are reporting make others wait longer, so it's progress when one is done.
  | report_noted

pub fn of_client(edit client: Client, message: ToClient) -> Reaction {
  match message {
    :reply(reply) => match take client.receive(reply) {
      none => Reaction {}
      some(answer) => Reaction { progress: :answered(answer) }
    }
    :matches(matches) => match take client.receive_matches(matches) {
      none => Reaction {}
      some(:asks(sent)) => Reaction { sent, progress: :partly_scanned }
      some(:complete(listing)) => Reaction { progress: :scanned(listing) }
    }
  }
}

pub fn of_server(edit server: Server, message: ToServer) -> Reaction {
  (old_tally, old_noted, old_change) = (server.gauge.tally, server.noted, server.last_change)
  sent = server.receive(message)
  progress: Progress? = if message is :order(change) and server.last_change != old_change {
    parcel = server.parcel else panic("a server took an order, but made no parcel")
    :handed_over(change, parcel.records.keys())
  } else if server.noted != old_noted {
    :report_noted
  } else {
    none
  }

  Reaction {
    sent,
    progress,
    has_overflowed: server.gauge.tally.overflows > old_tally.overflows,
    has_underflowed: server.gauge.tally.underflows > old_tally.underflows,
  }
}

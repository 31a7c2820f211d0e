// Passes news between those who are in the same place. It's the only way that news travels.

import ./news { Logbook, Subject }

// Each listener hears every teller that's in the same place. All speak at once, so it doesn't
// matter how they're numbered.
pub fn spread(
  edit listeners: [Logbook],
  listener_places: [Size],
  tellers: [Logbook],
  teller_places: [Size],
) {
  require listener_places.size == listeners.size, teller_places.size == tellers.size

  // Older news never replaces newer.
  claim every i in 0..listeners.size { listeners[i].is_as_fresh_as((old listeners)[i]) }

  // Whatever a listener learns, a teller in the same place knew, with the same date.
  claim every i in 0..listeners.size {
    every subject: Subject {
      listeners[i].about(subject) == (old listeners)[i].about(subject)
        or was_told(listeners[i], subject, listener_places[i], tellers, teller_places)
    }
  }

  // No teller there keeps anything back.
  claim every i in 0..listeners.size {
    every j in 0..tellers.size {
      if teller_places[j] == listener_places[i] { listeners[i].is_as_fresh_as(tellers[j]) }
    }
  }

  talk = talk_by_place(tellers, teller_places)
  for i, place in listener_places {
    if talk.get(place) is some(heard) { listeners[i].hear(heard) }
  }
}

// Whether a logbook's entry on a subject is just that of some teller at `place`.
pub spec fn was_told(
  logbook: Logbook,
  subject: Subject,
  place: Int,
  tellers: [Logbook],
  teller_places: [Size],
) -> Bool {
  any j in 0..tellers.size {
    teller_places.get(j) == place and tellers[j].about(subject) == logbook.about(subject)
  }
}

// Pools the logbooks in each place, so that a crowded harbor doesn't cost a merge for each pair.
fn talk_by_place(tellers: [Logbook], places: [Size]) -> Map<Size, Logbook> {
  require places.size == tellers.size
  claim every place, pooled in result {
    every subject: Subject {
      pooled.about(subject) is none or was_told(pooled, subject, place, tellers, places)
    }
  }

  claim every j in 0..tellers.size {
    result.get(places[j]) is some(pooled) and pooled.is_as_fresh_as(tellers[j])
  }

  var talk = Map<Size, Logbook>()
  for j, teller in tellers { talk.get_or_insert(places[j], Logbook.new()).hear(teller) }
  talk
}

// Lemmas for the claims in notices.stet.
part of notices

proof fn shown_is_held_up_or_clear(carriageway: Carriageway, reports: [Report], feed: [Incident]) {
  claim every incident in feed {
    every place: Int {
      if incident.details.is_on(carriageway) and incident.details.covers(place) {
        is_held_up(reports, published_on(feed, carriageway), place) or is_clear(reports, place)
      }
    }
  }
}

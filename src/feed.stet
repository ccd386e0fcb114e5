// The public feed's HTTP API, which README.md describes.
import error
import json { Json }
import web
import ./notices { Incident, IncidentId, Notice, has_distinct_ids }

pub type Feed { api: web.Client }

// The client has no `retry`, since a notice may no longer be true by the time that it's sent again.
pub fn Feed.configured() -> Feed {
  Feed { api: web.from_env(url: "FEED_URL", bearer: "FEED_TOKEN") }
}

pub type FeedError =
  | unavailable(Text)  // Trying again may help. A notice may or may not have been published.
  | rejected(Text)     // The feed won't take this notice, but may take others.
  | unusable(Text)     // Nothing will work until someone steps in, as for a bad token.

pub FeedError is Shown {
  fn text(self) -> Text {
    match self {
      :unavailable(message) | :rejected(message) | :unusable(message) => message
    }
  }
}

// The live incidents, as they stand after the notice with that number.
pub data Listing { last_notice: Size, incidents: List<Incident> }

Listing is Json

pub fn Feed.listing(self) -> Listing {
  claim if succeeds { has_distinct_ids(result.incidents) }
  claim if succeeds {
    every incident in result.incidents { incident.details.is_well_formed() }
  }

  call = web.Request { headers: [("cache-control", "no-cache")] }
  listing = @api.request("/incidents", call).parse_json<Listing>() catch e { fail classify(e) }

  // A notice for one of them could change or end the other.
  if repeats_an_id(listing.incidents) {
    fail FeedError.unavailable("it lists two incidents with the same id")
  }

  if listing.incidents.first_where(incident => not incident.details.is_well_formed()) is some(bad) {
    fail FeedError.unavailable(
      "its incident #{bad.id} is malformed: closed parts must lie inside it, "
        + "and cover it if it has no delay"
    )
  }

  listing
}

fn repeats_an_id(incidents: [Incident]) -> Bool {
  claim result == not has_distinct_ids(incidents)

  var seen = Set<IncidentId>()
  for index, incident in incidents {
    invariant every id: IncidentId {
      seen.has(id) == any i in 0..index { incidents[i].id == id }
    }

    if seen.has(incident.id) { return true }
    seen.add(incident.id)
  }

  false
}

data Submission is Json { number: Int, notice: Notice }

// The feed takes a notice only if its number is the next one. So one that was planned from an old
// listing is refused, whether it's a repeat, a slow call that was given up on, or another run's.
pub fn Feed.publish(self, number: Int, notice: Notice) {
  // A notice is posted once, and only counts as confirmed if the feed said so.
  claim web.Client.post.calls.size <= 1
  claim if succeeds { web.Client.post returned _ }

  _ = @api.post("/notices", :json(json.encode(Submission { number, notice }))) catch e {
    if e.code is "400" | "413" | "422" { fail FeedError.rejected(e.operator_message()) }
    fail classify(e)
  }
}

fn classify(e: error.Error) -> FeedError {
  message = e.operator_message()
  if e.code is "401" | "403" | "404" { :unusable(message) } else { :unavailable(message) }
}

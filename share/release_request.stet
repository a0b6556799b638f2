// The staff's requests that a grave's holder release a place.
import ./ground { Note }

// A promise has one at most.
pub data Request { key id: Int, promise_id: Int, reason: Note, is_declined: Bool = false }

pub fn is_awaiting_holder(requests: [Request]) -> Bool {
  requests.any(request => not request.is_declined)
}

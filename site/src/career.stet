// Which request is open, and which have been fulfilled.
import storage
import ./rules/request { Request }

// This is none in the player's own town. Each tab has its own, and keeps it through a reload.
live saved_request = storage.slot<Request?>("open-request", none, area: :session)
live saved_fulfilled = storage.slot("fulfilled", List<Request>())

pub live open_request = @saved_request.value
pub live fulfilled = @saved_fulfilled.value
pub live first_unfulfilled = Request.all.first_where(request => not @fulfilled.has(request))

pub fn set_open_request(request: Request?) { @saved_request.set(request) }

pub fn fulfill(request: Request) {
  @saved_fulfilled.change(done => if not done.has(request) { done.push(request) })
}

// Ways to read a request, so that nothing that its caller meant is silently ignored.
import server/http

// Returns none if the request has no body. Any other has to fit T, or this fails with 400.
pub fn optional_body<T: http.Input>(body: http.Body, sent: http.Later<T>) -> T? {
  if body.bytes.is_empty() { none } else { sent.read() }
}

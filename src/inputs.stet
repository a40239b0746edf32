// Ways to read a request, so that nothing that its caller meant is silently ignored.
import json { Json }
import server/http

// Returns none if the request has no body. Any other has to fit T, or this fails with 400.
pub fn optional_body<T: http.Input>(body: http.Body, sent: http.Later<T>) -> T? {
  if body.bytes.is_empty() { none } else { sent.read() }
}

pub data Empty is Json {}

// Fails with 400 unless the request has no body, or `{}`.
pub fn check_empty(body: http.Body, sent: http.Later<Empty>) { _ = optional_body(body, sent) }

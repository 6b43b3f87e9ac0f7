// Recognizes a repeated request about a job, once the library has forgotten its key after a day.
import error
import sha256
import server/http { Request }

const max_kept = 20

// The hashes of a request's idempotency key and of what it asked for, which may both be long.
pub data Keyed { key: [u8; 32], request: [u8; 32] }

// Returns none if the request has no key. As in the library, an empty key is none, and two requests
// are the same if their methods, targets and bodies are.
pub fn identify(request: Request, body: [u8]) -> Keyed? {
  key = try request.header_bytes("idempotency-key")
  if key.is_empty() { return none }
  asked = concat(["{request.method} {request.target()}\n", body])
  Keyed { key: sha256.sha256(key), request: sha256.sha256(asked) }
}

// Whether this is one of the earlier requests. Fails if one of the others had its key.
pub fn is_repeat(earlier: [Keyed], sent: Keyed) -> Bool {
  claim (succeeds and not result) == every used in earlier { used.key != sent.key }
  claim (succeeds and result) == earlier.has(sent)

  if earlier.has(sent) { return true }
  if earlier.any(used => used.key == sent.key) {
    fail error.conflict("That key was used for another request.", code: "key_reused")
  }

  false
}

// Returns the requests to keep, oldest first, now that this one has succeeded.
pub fn latest(earlier: [Keyed], sent: Keyed) -> List<Keyed> {
  earlier.last_items(max_kept - 1) + [sent]
}

// A page sends back what it showed, so that nobody decides on something that they haven't seen. A
// long list wouldn't fit in a request, so its fingerprint goes in its place.
import codec
import json { Json }
import sha256

// Two lists only have the same one if they're equal.
pub fn of<T: Json>(items: [T]) -> Text {
  var hash = sha256.Sha256()
  for item in items { hash.add("{json.encode(item)}\n") }
  codec.base64(hash.digest()[..16])
}

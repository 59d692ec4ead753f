// Tells a logo or a signature from a file that may be a receipt.

import extra/mime { Part }

// Signatures, and the logos that a page shows, come with most mail and aren't worth reporting.
pub fn is_decoration(part: Part, shown: Set<Text>) -> Bool {
  headers = part.headers
  content_type = headers.content_type()
  is_embedded = headers.get_text("content-id") is some(id)
    and shown.has(id.trim_prefix("<").trim_suffix(">").lower_ascii())
    and not (headers.get("content-disposition") else []).lower_ascii().starts_with("attachment")
  is_logo = content_type.starts_with("image/")
    and is_embedded
    and part.decoded_body_lossy().size < min_photo_bytes
  content_type.ends_with("-signature") or is_logo
}

// A picture of this many bytes may be a pasted receipt, and a smaller one is taken for a logo.
const min_photo_bytes = 20_000

// The Content-IDs of the pictures that a message's HTML shows, in lowercase.
pub fn shown_ids(message: Part) -> Set<Text> {
  var ids = Set<Text>()
  for part in message.body_parts("text/html") {
    if part.headers.content_type() != "text/html" { continue }

    for rest in part.text_lossy().lower_ascii().split_text("cid:")[1..] {
      id = rest[..rest.find_in(url_ends) else rest.size]
      ids.add(id.percent_decode() else id)
    }
  }

  ids
}

const url_ends = ascii_set("\"'>) \t\r\n")

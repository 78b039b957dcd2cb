// Says why some JSON can't be read, to whoever wrote it.
import json

// The library follows "is null" with advice for a programmer, which a user can't act on.
pub fn reason(error: json.Error) -> Text {
  message = "{error}"
  copy message.cut_text(" (to read that as empty").0
}

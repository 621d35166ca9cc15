// Types that several routes read or send.
import error
import json { Json }
import sql { Row }
import server/http
import server/owned

// A stored name may be blank, and so may the part of one that's searched for.
pub type Name = Text where 1 <= it.char_count() <= 200

pub type NewName = Name where not it.chars.all(is_invisible), "can't be blank"

// White space, controls, the soft hyphen, and zero-width and text direction marks.
fn is_invisible(c: Char) -> Bool {
  c.is_space()
    or c is '\u{0}'..='\u{1f}' | '\u{7f}'..='\u{9f}'
    or c is '\u{ad}' | '\u{61c}' | '\u{feff}'
    or c is '\u{200b}'..='\u{200f}' | '\u{202a}'..='\u{202e}' | '\u{2060}'..='\u{2069}'
}

// Fails with 400 if a correction's field can't be a new name.
pub fn check_new_name(field: Str, name: Name) {
  _ = error.check_field(field, NewName.of(name), "can't be blank")
}

// The reply to a request that adds a row.
pub data Added { id: Int }
pub Added is Json
pub Added is Row

// Reads a list's `after` and `limit` from the query string.
pub type Paging = owned.Wanted<100>

// Has the caller told `sentence`, with a person's name in place of `{name}`. An error's own message
// can't have one, since that's logged.
pub fn naming(take refusal: error.Error, sentence: Literal, name: Str) -> error.Error {
  error.with_sentence(refusal, sentence, [("name", name)])
}

pub fn error_reply(request: http.Request, e: error.Error) -> http.Response {
  some((sentence, [("name", name)])) = e.sentence() else return http.json_errors(request, e)
  message = sentence.replace(`{name}`, name)
  http.json(e.status, json.object().put("error", message).put("code", e.client_code()).finish())
}

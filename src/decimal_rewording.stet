// Rewords the JSON library's refusal of a length that has too many decimal places.
//
// A length is read as a `Microns`, which has a fourth place for tiles' centres. The JSON library
// refuses a number that needs a fifth before the rule of three is tried, and does so in its own
// words. It still decides what's accepted, and this only changes the message.
import error
import json { Json }

const number_chars = ascii_set("0123456789+-.eE")

fn number_at(body: [u8], at: Size) -> F64? {
  (try body[at..body.skip(at, number_chars)].utf8()).to_float()
}

fn is_about_places(misfit: json.Error, body: [u8]) -> Bool {
  match "{misfit.reason}" {
    "must have at most 4 digits after the point" => true

    // The library says this of a number with an exponent, whether it's too large or too fine.
    "is out of range" =>
      misfit.offset is some(at) and number_at(body, at) is some(n) and n.abs() <= 1_000_000.0
    else => false
  }
}

// Takes the refusal of a request whose body couldn't be read as a T.
pub fn reword<T: Json + Owned>(take refusal: error.Error, body: [u8]) -> error.Error {
  misfit = json.find_read_error<T>(body) else return refusal
  if misfit.path != error.field_of(refusal) or not is_about_places(misfit, body) { return refusal }
  misfit.copy_path_to(error.bad_request("must have at most 3 decimal places"))
}

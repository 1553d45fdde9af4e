// Writes a cursor as text that can go in a URL, and reads it back.

part of mergepage

import codec
import json { Json }

// Each key is encoded by itself. With a generic Token, adding this package to a program reports
// guards in the generated JSON code that can't be proved.
data Token is Json { order: Order, marks: List<Mark<json.RawJson>> }

pub type TokenError = malformed | other_feed

TokenError is Shown {
  fn text(self) -> Text {
    match self {
      :malformed => "the page token can't be read"
      :other_feed => "the page token is for other sources, or for the other order"
    }
  }
}

// The token is neither secret nor signed, so its holder can read the keys and ids, and change them.
pub fn Cursor.token<K: Json + Copy>(self) -> Text {
  marks = @marks.map(mark => mark.map_key(key => json.encode_raw(key)))
  codec.base64_url(json.encode(Token { order: @order, marks }))
}

// Returns the cursor that a token was made from, which must have this one's sources and order.
// Otherwise a client could leave a source out, or change how equal keys rank.
pub fn Cursor.resume<K: Json + Equal + Copy>(self, token: Str) -> Cursor<K> fails TokenError {
  claim if succeeds { result.order == @order and result.marks.size == @marks.size }
  claim if succeeds {
    every at, mark in result.marks { mark.source == @marks[at].source }
  }

  text = codec.from_base64_exact(token, codec.base64_url_safe) else fail :malformed
  Token { order, marks } = json.decode_strict<Token>(text) catch _ { fail :malformed }
  if order != @order or marks.map(mark => mark.source) != @marks.map(mark => mark.source) {
    fail :other_feed
  }

  var resumed = @marks
  for at, mark in marks {
    decoded = mark.map_key(key => json.decode_strict<K>(key.text())) catch _ { fail :malformed }

    // No batch could ever be seen to follow a NaN, since it isn't equal to itself.
    if decoded.position != decoded.position { fail :malformed }
    resumed[at].position = decoded.position
  }

  Cursor { order, marks: resumed }
}

fn Mark.map_key<K: Owned, Other: Owned, E>(self, convert: fn(K) -> Other fails E) -> Mark<Other>
    fails E {
  Position { offset, key, id } = @position else return Mark { source: @source, position: none }
  Mark { source: @source, position: Position { offset, key: convert(key), id } }
}

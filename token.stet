// Writes a cursor as text that can go in a URL, and reads it back.

part of mergepage

import codec
import json { Json }

data Token<K: Owned> { order: Order, marks: List<Mark<K>> }

Token<K: Json> is Json

pub type TokenError = malformed | other_feed

TokenError is Shown {
  fn text(self) -> Text {
    match self {
      :malformed => "the page token can't be read"
      :other_feed => "the page token is for other sources, or for the other order"
    }
  }
}

// The token is neither secret nor signed, so its holder can read the keys and ids, and change them.
pub fn Cursor.token<K: Json + Copy>(self) -> Text {
  codec.base64_url(json.encode(Token { order: @order, marks: @marks }))
}

// Returns the cursor that a token was made from, which must have this one's sources and order.
// Otherwise a client could leave a source out, or change how equal keys rank.
pub fn Cursor.resume<K: Json + Copy>(self, token: Str) -> Cursor<K> fails TokenError {
  text = codec.from_base64_exact(token, codec.base64_url_safe) else fail :malformed
  Token { order, marks } = json.decode_strict<Token<K>>(text) catch _ { fail :malformed }
  if order != @order or marks.map(mark => mark.source) != @marks.map(mark => mark.source) {
    fail :other_feed
  }

  Cursor { order, marks }
}

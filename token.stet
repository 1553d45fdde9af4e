// Writes a cursor as text that can go in a URL, and reads it back.

part of mergepage

import codec
import json { Json }

// Each key is encoded by itself. With a generic Token, adding this package to a program reports
// guards in the generated JSON code that can't be proved.
data Token is Json { order: Order, marks: List<TokenMark> }

// What's remembered is in optional fields, which aren't written if they're none. So a token that
// remembers nothing is the same for either kind of feed, and one without those fields still opens.
data TokenMark {
  source: Text,
  position: Position<json.RawJson>?,
  next_key: json.RawJson? = none,
  has_ended: Bool? = none,
}

pub type TokenError = malformed | other_feed

TokenError is Shown {
  fn text(self) -> Text {
    match self {
      :malformed => "the page token can't be read"
      :other_feed => "the page token is for other sources, or for the other order"
    }
  }
}

// One of this source's keys wouldn't be read back from its JSON as an equal key, so a token would
// resume from the wrong place. Give the key's type a JSON form that keeps all of it.
pub data LossyKey { source: Text }

LossyKey is Shown {
  fn text(self) -> Text {
    "a key from {@source} wouldn't be read back from a page token"
  }
}

// The token is neither secret nor signed, so its holder can read the keys and ids, and change them.
// That includes the remembered keys, whose items haven't been shown.
pub fn Cursor.token<K: Json + Equal + Copy>(self) -> Text fails LossyKey {
  marks = @marks.map(mark => TokenMark.of(mark))
  codec.base64_url(json.encode(Token { order: @order, marks }))
}

// Returns the cursor that a token was made from, which must have this one's sources and order.
// Otherwise a client could leave a source out, or change how equal keys rank. It remembers just if
// this one does, whatever the token holds.
pub fn Cursor.resume<K: Json + Ordered + Copy>(self, token: Str) -> Cursor<K> fails TokenError {
  claim if succeeds { result.order == @order and result.marks.size == @marks.size }
  claim if succeeds { result.remembers == @remembers }
  claim if succeeds {
    every at, mark in result.marks { mark.source == @marks[at].source }
  }

  text = codec.from_base64_exact(token, codec.base64_url_safe) else fail :malformed
  Token { order, marks } = json.decode_strict<Token>(text) catch _ { fail :malformed }
  if order != @order or marks.map(mark => mark.source) != @marks.map(mark => mark.source) {
    fail :other_feed
  }

  var resumed = @marks
  for at, mark in marks {
    position = mark.decode_position<K>()
    next = mark.decode_next<K>()
    if next is :key(key) and position is some(last) and order.is_before(key, last.key) {
      fail :malformed
    }

    resumed[at].position = position
    resumed[at].next = if @remembers { next } else { :unknown }
  }

  Cursor { order, marks: resumed, remembers: @remembers }
}

fn TokenMark.of<K: Json + Equal + Copy + Owned>(mark: Mark<K>) -> TokenMark fails LossyKey {
  position = mark.position.map(position => {
    Position {
      offset: position.offset,
      key: encode_key(mark.source, position.key),
      id: position.id,
    }
  })

  match mark.next {
    :unknown => TokenMark { source: mark.source, position }
    :key(key) => TokenMark { source: mark.source, position, next_key: encode_key(mark.source, key) }
    :end => TokenMark { source: mark.source, position, has_ended: true }
  }
}

fn TokenMark.decode_position<K: Json + Equal + Copy + Owned>(self) -> Position<K>?
    fails TokenError {
  Position { offset, key, id } = @position else return none
  Position { offset, key: decode_key<K>(key), id }
}

fn TokenMark.decode_next<K: Json + Equal + Copy + Owned>(self) -> Next<K> fails TokenError {
  if @has_ended == true {
    if @next_key is not none { fail :malformed }
    return :end
  }

  if @next_key is some(key) { :key(decode_key<K>(key)) } else { :unknown }
}

fn encode_key<K: Json + Equal + Copy + Owned>(source: Str, key: K) -> json.RawJson fails LossyKey {
  encoded = json.encode_raw(key)
  read_back = decode_key<K>(encoded) catch _ { fail LossyKey { source } }
  if read_back != key { fail LossyKey { source } }
  encoded
}

fn decode_key<K: Json + Equal + Copy + Owned>(encoded: json.RawJson) -> K fails TokenError {
  key = json.decode_strict<K>(encoded.text()) catch _ { fail :malformed }

  // A NaN isn't equal to itself, and has no place in any order.
  if key != key { fail :malformed }
  key
}

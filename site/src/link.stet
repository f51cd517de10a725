// What a link holds, and how it's spelled.
import bytes { Bytes }
import codec
import crc
import ./cards { Card }
import ./design { Design }

// Par is the number of these cards, so a link can't give one par and carry a loop for another.
pub data Parcel { design: Design, cards: List<Card> }

pub Parcel is Bytes

// Without the checksum, a slip in a name or a tile would open as another landscape.
pub fn pack(parcel: Parcel) -> Text {
  claim unpack(result) == parcel

  var sealed = bytes.encode(parcel)
  sealed.put_be32(crc.crc32(0, sealed))
  codec.base64_url(sealed)
}

// Anyone can work out a checksum, so what this returns has yet to be tried.
pub fn unpack(text: Str) -> Parcel? {
  sealed = try codec.from_base64_exact(text, codec.base64_url_safe)
  if sealed.size < 4 { return none }
  body = sealed[..sealed.size - 4]
  if sealed.be32(body.size) != crc.crc32(0, body) { return none }
  bytes.try_decode<Parcel>(body)
}

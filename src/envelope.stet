// The frame around each file that this program writes: four bytes that say what it is, the body,
// and a CRC-32 of both, lowest byte first.
import crc

must not panic

pub table Kind | magic: Str {
  image        | "RRI1"
  history      | "RRH1"
}

pub type Unreadable = is_not(Kind) | damaged(Kind)

Unreadable is Shown {
  fn text(self) -> Text {
    match self {
      :is_not(kind) => "it isn't a rerun {kind.name}"
      :damaged(kind) => "the {kind.name} is damaged"
    }
  }
}

pub fn wrap(kind: Kind, body: [u8]) -> List<u8> {
  var file = concat([kind.magic, body])
  file.put_le32(crc.crc32(0, file))
  file
}

pub fn unwrap(kind: Kind, file: [u8]) -> [u8] fails Unreadable {
  rest = file.strip_prefix(kind.magic) else fail :is_not(kind)
  if rest.size < 4 { fail :damaged(kind) }
  if file.le32(file.size - 4) != crc.crc32(0, file[..file.size - 4]) { fail :damaged(kind) }
  rest[..rest.size - 4]
}

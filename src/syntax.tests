// Other modules' tests draw lines from these.
pub type Piece = word | space | quote | and_sign | arrow | bar

pub fn spell(pieces: [Piece]) -> Text {
  "a" + pieces.map(piece => ["a", " ", "'", "&", ">", "|"][Int(piece)]).join("")
}

// Lengths are kept in centimetres, and written in metres.

pub type Metres = Decimal(2)

pub fn metres_text(centimetres: Int) -> Text {
  Metres.units(centimetres).text().without_trailing_zeros()
}

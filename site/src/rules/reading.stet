// What a fitter measures on one wheel.

// Lengths are exact tenths of a millimeter, so a wheel that's right on a limit is never rounded
// over.
pub type Mm = Decimal(1)

// These ranges are wider than any tram's wheel needs. They only refuse a slip such as a lost digit.
pub type Diameter = Mm where 200 <= it <= 1200
pub type Flange = Mm where 0 <= it <= 50
pub type Flat = Mm where 0 <= it <= 200

// `flat` is the length of the wheel's longest flat spot, and is 0 if it has none.
pub data Reading { diameter: Diameter, flange: Flange, flat: Flat }

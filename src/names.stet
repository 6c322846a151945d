// The names that people and controllers choose. Each kind has its own type, so that one can't be
// passed in place of another.

pub type Name = Text where is_name(it), "must be 1 to 64 ASCII letters, digits or symbols"

pub type OrderId = distinct Name
pub type PartNumber = distinct Name  // A design, which has one bend program.
pub type Serial = distinct Name      // One piece of sheet metal.

// A name has no spaces or line breaks, so it's always one word of a request or a reply.
fn is_name(text: Str) -> Bool { 1 <= text.size <= 64 and text.bytes.all(c => c is '!'..='~') }
pub type StrokeId = distinct Name

// The carrier's names for parcels, such as units[sscc="P1"].parcels[barcode="B2"].
import ./values { Scalar }

pub type Part = nest(Text) | list(Text, key_name: Text) | key(Scalar)

pub type Name = List<Part>

// A line of a file of moves. It names a parcel in the record that forward makes, and then the same
// parcel in the edited record.
pub data Pairing { line: Int, left: Name, right: Name }

// The margins that have been shrunk. They have a module to themselves so that no other code can
// write one except by calling `set`, and travelheight.stet can claim who calls that. Don't add
// another way to write one here, since only a deck's methods are proved not to use one.
import ./sweep { Length }

pub type ShrunkMargins { pub readonly by_name: Map<Text, Length> }

pub fn ShrunkMargins.new() -> ShrunkMargins { ShrunkMargins { by_name: Map() } }

pub fn ShrunkMargins.set(edit self, name: Str, margin: Length) { @by_name[name] = margin }

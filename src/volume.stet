// One volume: its size and its policy.
import server/store
import ./geometry { Geometry }
import ./retention { Policy }

const name_characters =
  ascii_set_where(c => c is 'a'..='z' | 'A'..='Z' | '0'..='9' | '.' | '_' | '-')

pub type Name = Text where 1 <= it.size <= 64 and it.bytes.all(c => name_characters.has(c))

// Every stored key begins with this, so one owner's requests can't reach another's rows.
pub data VolumeId is Ordered { owner: Text, name: Name }

pub type Volume { pub readonly geometry: Geometry, pub readonly policy: Policy }

pub Volume is store.Row

pub fn Volume.new(geometry: Geometry, policy: Policy) -> Volume { Volume { geometry, policy } }

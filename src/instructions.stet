// What statisticians have asked a review to do with particular cells.
import server/store
import ./exposure { Position }
import ./layout { Layout }

pub type Kind = keep | withhold

pub data Instruction { at: Position, kind: Kind }

// The cells that were withheld in one release. It's kept apart from the release, which is public.
pub data Withheld { layout: Layout, cells: List<Position> }

pub Withheld is store.Row

// What statisticians have asked a review to do with particular cells.
import ./exposure { Position }

pub type Kind = keep | withhold

pub data Instruction { at: Position, kind: Kind }

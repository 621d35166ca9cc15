// Decides which of a line's texts are one wording.
import json { Json }
import sql { Row }

// A kind of difference that a curator may call spelling, throughout a poem.
pub type Habit = case | apostrophes | punctuation | spaces
pub Habit is Json
pub Habit is Row

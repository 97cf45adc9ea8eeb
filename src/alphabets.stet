// The alphabets that a text message can be sent in, and a gateway's size limit for each.
import json { Json }

pub type Limit = Int where 1 <= it <= 100_000

// The size of the largest part that a gateway takes, in each alphabet.
pub data Limits { gsm7: Limit, ucs2: Limit }
pub Limits is Json

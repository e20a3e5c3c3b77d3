import ./nudge { Nudge }
import ./ring { Die }

// A pick that a rival weighs. It goes by the number that its die shows, and not by where that lies.
pub data Candidate { die: Die, nudge: Nudge? }

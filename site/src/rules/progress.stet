// How far a player has got through a tune.
import ./drafts { Drafts }
import ./notebook { HeldNote }

pub type Progress { pub readonly played: Size }

pub fn Progress.new() -> Progress { Progress { played: 0 } }

pub fn Progress.start_over(edit self) { @played = 0 }

// A wrong note costs nothing. The lesson just goes on waiting for the right one.
pub fn Progress.follow(edit self, tune: [Int], _final: [HeldNote], drafts: Drafts) {
  if drafts.just_written() is some(held) and tune.get(@played) == held.note { @played += 1 }
}

// How far a player has got through a tune.
import ./notebook { HeldNote }

// A note that isn't final yet. If a slow wobble takes it back, the lesson goes back too.
data Attempt { note: Int, played_before: Size }

pub type Progress { pub readonly played: Size, attempts: List<Attempt> }

pub fn Progress.new() -> Progress { Progress { played: 0, attempts: [] } }

pub fn Progress.start_over(edit self) {
  @played = 0
  for edit attempt in @attempts { attempt.played_before = 0 }
}

// Takes the notes that became final in this tick, and the drafts that are left.
pub fn Progress.follow(edit self, tune: [Int], final: [HeldNote], drafts: [HeldNote]) {
  written = final + drafts
  while @attempts.last() is some(latest) and written.get(@attempts.size - 1)?.note != latest.note {
    @played = latest.played_before
    _ = @attempts.pop()
  }

  // A wrong note costs nothing. The lesson just goes on waiting for the right one.
  for held in written[@attempts.size..] {
    @attempts.push(Attempt { note: held.note, played_before: @played })
    if tune.get(@played) == held.note { @played += 1 }
  }

  @attempts.remove_range(0, final.size)
}

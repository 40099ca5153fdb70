// Where a gesture's center may be, given where the hand has been. Only claims use these.
import ./motion { Gesture }
import ./scale { Pitch }
import ./wobble { has_swayed, has_wobbled }

// A center is either measured now, or kept from the tick before while the hand stays by it.
pub spec fn is_grounded(gesture: Gesture, previous: Gesture, pitches: [Pitch]) -> Bool {
  center = gesture.center() else return true
  is_measured(gesture, pitches) or (previous.center() == center and has_stayed_by(pitches, center))
}

// A held note is in the middle of a hand that's been still for 0.15 seconds, or has at most swayed
// for 0.3. A vibrato is in the middle of the last two swings, and so is a sway that has turns.
spec fn is_measured(gesture: Gesture, pitches: [Pitch]) -> Bool {
  match gesture {
    :slide => false
    :hold(center) => rests_on(pitches, 15, 16, center)
      or rests_on(pitches, 30, 19, center)
      or sways_on(pitches, center)
    :vibrato(center, width) => swings_on(pitches, center, width)
  }
}

// That's give or take a twelfth of their width, or 5 cents.
spec fn swings_on(pitches: [Pitch], center: Pitch, width: Int) -> Bool {
  any middle: Pitch {
    (has_wobbled(pitches, middle, width) or has_wobbled(pitches.last_items(80), middle, width))
      and (center - middle).abs() <= max(width / 12, 5)
  }
}

// A held note is measured from swings only if they were a sway, and while the hand is by it.
spec fn sways_on(pitches: [Pitch], center: Pitch) -> Bool {
  has_stayed_by(pitches, center) and any middle: Pitch {
    any width: Int { is_sway_around(pitches, center, middle, width) }
  }
}

// The last two swings were that narrow, or have died down to it for the last 0.4 seconds.
pub spec fn is_sway_around(pitches: [Pitch], center: Pitch, middle: Pitch, width: Int) -> Bool {
  recent = pitches.last_items(80)
  has_wobbled(recent, middle, width)
    and (has_swayed(recent, middle, width) or is_still(pitches, 40, 19))
    and (center - middle).abs() <= max(width / 12, 5)
}

spec fn rests_on(pitches: [Pitch], ticks: Size, cents: Int, center: Pitch) -> Bool {
  is_still(pitches, ticks, cents)
    and center == (lowest(pitches, ticks) + highest(pitches, ticks)) / 2
}

// In the last 0.2 seconds the hand has passed within 20 cents, and hasn't been over 170 away.
spec fn has_stayed_by(pitches: [Pitch], center: Pitch) -> Bool {
  center - 170 <= lowest(pitches, 20) <= center + 20
    and center - 20 <= highest(pitches, 20) <= center + 170
}

// The hand is within 16 cents of a note's center, or within a vibrato's width of it.
pub spec fn is_on_note(gesture: Gesture, hand: Pitch) -> Bool {
  center = gesture.center() else return false
  (hand - center).abs() <= 16 or (gesture is :vibrato(_, width) and (hand - center).abs() <= width)
}

pub spec fn is_still(pitches: [Pitch], ticks: Size, cents: Int) -> Bool {
  pitches.size >= ticks and highest(pitches, ticks) - lowest(pitches, ticks) <= cents
}

pub spec fn lowest(pitches: [Pitch], ticks: Size) -> Int { pitches.last_items(ticks).min() else 0 }

pub spec fn highest(pitches: [Pitch], ticks: Size) -> Int { pitches.last_items(ticks).max() else 0 }

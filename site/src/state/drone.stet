// A steady home note, which gives the ear something to be in tune with.
import ../audio/speaker { Speaker }
import ../rules/scale { Scale, semitone }
import ./settings

pub var is_on = false

pub fn switch(turns_on: Bool) { @is_on = turns_on }

task follow_scale {
  restart on @is_on, settings.scale

  Speaker.drone(if @is_on { pitches_for(settings.scale) } else { none })
}

// The tonic below the field and its fifth, or its octave if the scale has no fifth.
fn pitches_for(scale: Scale) -> (Int, Int) {
  root = scale.key.tonic - 12
  upper = if scale.has(root + 7) { root + 7 } else { root + 12 }
  (root * semitone, upper * semitone)
}

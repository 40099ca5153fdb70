// Says in words how the hand's motion is being read, and what's being done about it.
import ../rules/instrument { Sound }
import ../rules/spelling
import ../state/playing
import ../state/settings
import ./trails { Legend }

pub view Readout() {
  <div class="readout">
    if playing.sound is some(sound) {
      <p class="reading is-{sound.gesture.kind().name}">
        <b>
          if sound.aim is some(aim) { {spelling.name(settings.scale, aim.note)} } else { "∿" }
        </b>
        <strong>{sound.gesture.kind().label}</strong>
        <span>{describe(sound)}</span>
      </p>
    } else {
      <p class="reading">
        <b>"·"</b>
        <strong>"Silent"</strong>
        <span>"Press the field and move to play."</span>
      </p>
    }
    <Legend/>
  </div>
}

fn describe(sound: Sound) -> Text {
  aim = sound.aim else return if sound.correction == 0 { "Left alone" } else { "Letting go" }
  width = if sound.gesture is :vibrato(_, cents) { ", {cents}¢ wide" } else { "" }
  "{describe_miss(aim.miss())}, {describe_correction(sound.correction)}{width}"
}

fn describe_miss(cents: Int) -> Text {
  if cents == 0 { return "Hand in tune" }
  if cents > 0 { "Hand {cents}¢ sharp" } else { "Hand {-cents}¢ flat" }
}

fn describe_correction(cents: Int) -> Text {
  if cents == 0 { return "not eased" }
  if cents > 0 { "eased up {cents}¢" } else { "eased down {-cents}¢" }
}

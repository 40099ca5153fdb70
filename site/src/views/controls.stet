// The panel of settings.
import ../audio/voice { Voice }
import ../rules/scale { Key, Mode }
import ../state/drone
import ../state/hand
import ../state/playing
import ../state/settings
import ./tunes { Tunes }

pub view Controls() {
  <section class="controls" aria-label="Settings">
    <ScalePicker/>
    <ForgivenessSlider/>
    <VoicePicker/>
    <div class="switches">
      <Switch
        label="Drone"
        hint="a home note underneath"
        is_on={drone.is_on}
        on.flip={drone.switch(value)}
      />
      <Switch
        label="Hover to play"
        hint="no pressing"
        is_on={hand.plays_on_hover}
        on.flip={hand.set_plays_on_hover(value)}
      />
    </div>
    <Tunes/>
    <Help/>
  </section>
}

view ScalePicker() {
  <div class="scale">
    <label>
      "Key"
      <select value={settings.scale.key} on.change={settings.choose_key(value)}>
        for key in Key.all { <option value={key.name}>{key.label}</option> }
      </select>
    </label>
    <label>
      "Scale"
      <select value={settings.scale.mode} on.change={settings.choose_mode(value)}>
        for mode in Mode.all { <option value={mode.name}>{mode.label}</option> }
      </select>
    </label>
  </div>
}

table describe_forgiveness(percent: Int) -> Str {
  0    => "No help, as on a real theremin."
  100  => "Held notes are eased all the way."
  else => "Held notes are eased part of the way."
}

view ForgivenessSlider() {
  <div class="forgiveness">
    <label for="forgiveness">"Forgiveness"</label>
    <output for="forgiveness">"{settings.forgiveness}%"</output>
    <input
      id="forgiveness"
      type="range"
      min="0"
      max="100"
      step="5"
      value={settings.forgiveness}
      on.input={settings.set_forgiveness(value)}
    />
    <small>{describe_forgiveness(settings.forgiveness)}</small>
  </div>
}

view VoicePicker() {
  <div class="segmented" role="group" aria-label="Voice">
    for voice in Voice.all {
      <button aria-pressed={voice == settings.voice} on.click={settings.choose_voice(voice)}>
        {voice.label}
      </button>
    }
  </div>
}

// Either switch can lead to sound with no other press, so each wakes the speaker.
view Switch(label: Str, hint: Str, is_on: Bool, on.flip: Bool) {
  <label>
    <input
      type="checkbox"
      role="switch"
      aria-label={label}
      checked={is_on}
      on.change={
        playing.wake_speaker()
        on.flip(checked)
      }
    />
    <span>"{label} "<small>{hint}</small></span>
  </label>
}

view Help() {
  <div class="help">
    <p id="keys" class="keys">
      "Tab to the field, and hold "<kbd>"Space"</kbd>" for sound, "
      <kbd>"↑"</kbd>" "<kbd>"↓"</kbd>" to glide, "
      <kbd>"←"</kbd>" "<kbd>"→"</kbd>" for loudness and "<kbd>"V"</kbd>" for vibrato. "
      <kbd>"R"</kbd>" records."
    </p>
    <p>
      "Under each written note is how far off your hand was. There are 100 cents (¢) between piano keys."
    </p>
  </div>
}

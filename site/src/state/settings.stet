// The player's choices, which are kept in the browser.
import json { Json }
import storage
import ../audio/voice { Voice }
import ../rules/scale { Key, Mode, Scale }
import ../rules/tuner { Forgiveness }

data Settings {
  key: Key = :c,
  mode: Mode = :major_pentatonic,
  forgiveness: Forgiveness = 100,
  voice: Voice = :classic,
}

Settings is Json

live saved = storage.slot("settings", Settings {})

pub live scale = Scale { key: @saved.value.key, mode: @saved.value.mode }
pub live forgiveness = @saved.value.forgiveness
pub live voice = @saved.value.voice

pub fn choose_key(key: Key) { @saved.change(it => it.key = key) }

pub fn choose_mode(mode: Mode) { @saved.change(it => it.mode = mode) }

pub fn choose_voice(choice: Voice) { @saved.change(it => it.voice = choice) }

pub fn set_forgiveness(percent: Forgiveness) { @saved.change(it => it.forgiveness = percent) }

// The player's choices, which are kept in the browser.
import json { Json }
import storage
import ../rules/scale { Key, Mode, Scale }
import ../rules/tuner { Forgiveness }

data Settings { key: Key = :c, mode: Mode = :major_pentatonic, forgiveness: Forgiveness = 100 }
Settings is Json

live saved = storage.slot("settings", Settings {})

pub live scale = Scale { key: @saved.value.key, mode: @saved.value.mode }
pub live forgiveness = @saved.value.forgiveness

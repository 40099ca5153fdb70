// Saves the take as a sound file.
import ../audio/sound_file
import ../rules/recorder { Take }
import ./notices
import ./replay
import ./takes

pub live is_busy = download.running

// The whole file follows Unaided as it stands now.
pub fn save_sound() {
  source = takes.current else return
  if replay.is_unaided {
    download(source.unaided(), "theremin-unaided.wav")
  } else {
    download(source, "theremin.wav")
  }
}

action download(source: Take, name: Text) {
  skip if running

  if await sound_file.make(source, name) is some(file) {
    Files.download(file)
  } else {
    notices.show(:the_take, "This browser couldn't make the sound file.", :error)
  }
}

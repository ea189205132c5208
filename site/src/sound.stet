// Makes the sounds of the pit lane from plain tones.
import browser
import ./cues { Cue }
import ./settings

// A tone slides from one pitch to another as it fades. A buzzy one is a sawtooth.
data Tone { from: F64, to: F64, seconds: F64, volume: F64, is_buzzy: Bool = false }

table tone_for(cue: Cue) -> Tone {
  :voice  => Tone { from: 620.0, to: 440.0, seconds: 0.16, volume: 0.22 }
  :jack   => Tone { from: 130.0, to: 60.0, seconds: 0.14, volume: 0.2 }
  :gun    => Tone { from: 700.0, to: 1700.0, seconds: 0.3, volume: 0.025, is_buzzy: true }
  :tire   => Tone { from: 190.0, to: 90.0, seconds: 0.2, volume: 0.14 }
  :fumble => Tone { from: 240.0, to: 110.0, seconds: 0.4, volume: 0.08, is_buzzy: true }
  :engine => Tone { from: 90.0, to: 520.0, seconds: 1.3, volume: 0.12, is_buzzy: true }
}

// Every sound goes through this port, so that a test can listen.
pub port Speaker {
  sound(cue: Cue)
}

pub fn play(cue: Cue) {
  if settings.wants_sound { Speaker.sound(cue) }
}

pub data BrowserSpeaker {}

pub BrowserSpeaker is Speaker {
  fn sound(self, cue: Cue) { play_tone(tone_for(cue)) }
}

// A browser allows sound only after a click or a key press, so this is made for the first one.
var audio: AudioContext? = none

fn play_tone(tone: Tone) {
  if @audio is none and window.supports("AudioContext") { @audio = AudioContext() }
  context = @audio else return
  (start, end) = (context.current_time, context.current_time + tone.seconds)

  oscillator = OscillatorNode(context, type: if tone.is_buzzy { :sawtooth } else { :triangle })
  oscillator.frequency.set_value_at_time(tone.from, start)
  oscillator.frequency.exponential_ramp_to_value_at_time(tone.to, end)
  volume = GainNode(context)
  volume.gain.set_value_at_time(tone.volume, start)
  volume.gain.linear_ramp_to_value_at_time(0.0, end)

  oscillator.connect(volume)
  volume.connect(context.destination)
  oscillator.start(start)
  oscillator.stop(end)
}

// The band plays a note for each level that's climbed, and a slide whistle for each fall.
import browser
import ./report { Report }

type Cue = step_up(level: Size) | slide_whistle | fanfare

// A five-note scale, in semitones.
const scale = [0, 2, 4, 7, 9]

// This is none while the sound is off.
var audio: AudioContext? = none
pub live is_playing = @audio is not none

pub action toggle() {
  overlap if running

  if @audio.take() is some(context) {
    await context.close()
  } else if window.supports("AudioContext") {
    @audio = AudioContext()
  }
}

pub fn accompany(before: Report, after: Report) {
  context = @audio else return
  match cue_between(before, after) else return {
    :step_up(level) => play(context, pitch(level / 3 + level % 3), seconds: 0.4)
    :slide_whistle => play(context, 1500, seconds: 1.6 + F64(before.top_level) / 30, bend: 0.1)
    :fanfare => {
      for k in 0..16 { play(context, pitch(k), seconds: 1.5, delay: F64(k) * 0.09) }
    }
  }
}

fn cue_between(before: Report, after: Report) -> Cue? {
  if after.phase == :won and before.phase == :playing { return :fanfare }
  if after.falls > before.falls { return :slide_whistle }
  if after.top_level > before.top_level { :step_up(after.top_level) } else { none }
}

fn pitch(note: Size) -> F64 { 165 * F64(2).pow(F64(note / 5 * 12 + scale[note % 5]) / 12) }

// The frequency is multiplied by `bend` over the length of the note.
fn play(context: AudioContext, frequency: F64, seconds: F64 = 1, delay: F64 = 0, bend: F64 = 1) {
  start = context.current_time + delay
  (tone, volume) = (OscillatorNode(context, type: :triangle), GainNode(context))
  tone.frequency.set_value_at_time(frequency, start)
  tone.frequency.exponential_ramp_to_value_at_time(frequency * bend, start + seconds)
  volume.gain.set_value_at_time(0.1, start)
  volume.gain.linear_ramp_to_value_at_time(0, start + seconds)
  tone.connect(volume)
  volume.connect(context.destination)
  tone.start(start)
  tone.stop(start + seconds)
}

// Each arm has a note, so a wave plays a tune as it goes round.
import browser
import storage
import ./draw/frame { Frame }
import ./game
import ./motion

// Any notes of a pentatonic scale sound well together. These are semitones above its first.
const scale = [0, 2, 4, 7, 9]
const lowest_hertz = 174.6

var audio: AudioContext? = none

live saved_choice = storage.slot("sound", true)
pub live is_on = @saved_choice.value
live shown_turn = motion.playhead.ceil()

pub fn toggle() { @saved_choice.set(not @is_on) }

// A browser lets sound begin only during a click or a key press, so each of those calls this.
pub fn wake() {
  if @is_on and @audio is none and window.supports("AudioContext") { @audio = AudioContext() }
}

task play_each_turn {
  restart on @shown_turn

  // An undo or a hint jumps straight to the end of a turn, and makes no sound.
  frame = Frame(game.voyage, motion.playhead)
  if @is_on and frame.part < 1.0 { play_turn(frame) }
}

fn play_turn(frame: Frame) {
  star = frame.turn.after
  for i, arm in star.crown.arms {
    if arm == :stroking { chime(i) }
  }

  if frame.turn.passage.coral is not none { chime(-3, delay: 0.27, seconds: 0.2) }
  if star.uneaten.size < frame.before.uneaten.size {
    chime(13, delay: 0.3, seconds: 0.3)
    chime(15, delay: 0.37, seconds: 0.5)
  }

  if star.has_settled(game.level.reef) {
    for i, note in [0, 3, 5, 7, 8, 10] { chime(note, delay: 0.5 + 0.09 * F64(i), seconds: 2.5) }
  }
}

fn chime(note: Int, delay: F64 = 0.0, seconds: F64 = 1.2) {
  context = @audio else return
  semitones = 12 * note.floor_div(scale.size) + scale[note.floor_mod(scale.size)]
  tone = OscillatorNode(context, frequency: lowest_hertz * (F64(semitones) / 12.0).exp2())
  start = context.current_time + delay
  volume = GainNode(context)
  volume.gain.set_value_at_time(0.0, start)
  volume.gain.linear_ramp_to_value_at_time(0.07, start + 0.015)
  volume.gain.exponential_ramp_to_value_at_time(0.0005, start + seconds)
  tone.connect(volume)
  volume.connect(context.destination)
  tone.start(start)
  tone.stop(start + seconds)
}

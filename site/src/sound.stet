// Coins and bells, made from plain tones.
import browser
import storage
import ./market { Market, Stop }
import ./receipt { Receipt }

pub live setting = storage.slot("sound", true, shows_notice: false)

// A browser allows sound only after a click or a key press, so this is made for the first note.
var audio: AudioContext? = none

pub fn toggle() { @setting.set(not @setting.value) }

// Coins clink for the market's latest trade, and a tune follows if that closed a loop.
pub fn traded(market: Market) {
  play([1976.0, 2637.0, 2349.0], gap: 0.05, length: 0.18)
  if market.purse.is_home() and Receipt(market).loops.last() is some(closed) {
    loop_closed(closed.gain() > 0)
  }
}

// The notes climb for a loop that gained, and fall for one that didn't.
fn loop_closed(has_gained: Bool) {
  notes: List<F64> = if has_gained { [523.0, 659.0, 784.0, 1047.0] } else { [392.0, 330.0, 262.0] }
  play(notes, gap: 0.09, length: 0.45)
}

// A ship's bell rings if news has landed since the stop `from`.
pub fn walked(from: Stop, market: Market) {
  if market.news.any(item => from < item.lands <= market.stop) {
    play([880.0, 880.0], gap: 0.2, length: 0.7)
  }
}

pub fn closing_bell() { play([392.0, 294.0, 392.0, 196.0], gap: 0.4, length: 1.6) }

fn play(frequencies: [F64], gap: F64 = 0.1, length: F64 = 0.5) {
  if not @setting.value { return }
  if @audio is none and window.supports("AudioContext") { @audio = AudioContext() }
  context = @audio else return
  for i, frequency in frequencies {
    start = context.current_time + gap * F64(i)
    tone = OscillatorNode(context, frequency: frequency, type: :triangle)
    volume = GainNode(context)
    volume.gain.set_value_at_time(0.09, start)
    volume.gain.exponential_ramp_to_value_at_time(0.001, start + length)
    tone.connect(volume)
    volume.connect(context.destination)
    tone.start(start)
    tone.stop(start + length)
  }
}

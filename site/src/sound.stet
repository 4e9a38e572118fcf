// The hiss of the spout, the ship's horn, the swell and a chime for each star. All are synthesized.
import browser
import icons { Icon }
import random
import storage
import tab
import ./harbor
import ./rules/score

pub type Sound = hiss | horn | swell | chime(star: Size) | flood

// A test can put its own in place of the synthesizer, and listen.
pub port Sounds {
  play(sound: Sound)
}

live muted = storage.slot("grain-ship-muted", false)

// A browser allows sound only after a click or a key press, so this is made for the first one.
data Speaker { context: AudioContext, noise: AudioBuffer }
var speaker: Speaker? = none

pub view Switch() {
  <button
    class="ghost icon"
    aria-label="Mute"
    aria-pressed={@muted.value}
    on.click={@muted.set(not @muted.value)}
  >
    <Icon name={if @muted.value { icons.volume_x } else { icons.volume_2 }}/>
  </button>
}

task hiss {
  run while harbor.voyage.stream.unpoured > 0 and tab.visible

  loop {
    play(:hiss)
    await sleep(200ms)
  }
}

task roar {
  run while harbor.voyage.crossing is some(crossing) and crossing.seconds >= 3.0

  play(:swell)
}

task announce {
  restart on harbor.phase

  match harbor.phase {
    :at_sea => play(:horn)
    :arrived => for star in 0..score.stars(harbor.voyage) {
      await sleep(250ms)
      play(:chime(star))
    }
    :sinking => play(:flood)
    :moored | :pouring | :settling | :lost => return
  }
}

// The game stands still in a hidden tab, but timers don't.
fn play(sound: Sound) {
  if tab.visible and not @muted.value { Sounds.play(sound) }
}

pub data Synthesizer {}

pub Synthesizer is Sounds {
  fn play(self, sound: Sound) {
    match sound {
      :hiss => rush(3800.0, seconds: 0.4, loudness: 0.05)
      :horn => for pitch in [110.0, 138.6] { tone(pitch, :sawtooth, loudness: 0.06) }
      :swell => rush(320.0, seconds: 7.0, loudness: 0.3)
      :chime(star) => tone([523.3, 659.3, 784.0][star], :triangle, loudness: 0.15)
      :flood => rush(160.0, seconds: 4.0, loudness: 0.5)
    }
  }
}

// Closing the context also cuts off whatever is playing.
task fall_silent {
  run while @muted.value

  open = @speaker else return
  @speaker = none
  await open.context.close()
}

fn open_speaker() -> Speaker? {
  if not window.supports("AudioContext") { return none }
  if @speaker is none {
    @speaker = Speaker { context: AudioContext(), noise: white_noise() }
  }

  @speaker
}

fn white_noise() -> AudioBuffer {
  samples = 44_100
  var dice = random.new(1)
  noise = AudioBuffer(length: samples, sample_rate: samples)
  noise.copy_to_channel(List.filled_by(samples, _ => F32(dice.float() * 2.0 - 1.0)), 0)
  noise
}

// Noise around a pitch, which swells and fades.
fn rush(pitch: F64, seconds: F64, loudness: F64) {
  Speaker { context, noise } = open_speaker() else return
  now = context.current_time
  source = AudioBufferSourceNode(context, buffer: noise, loop_value: true)
  filter = BiquadFilterNode(context, frequency: pitch, type: :bandpass)
  volume = GainNode(context)
  volume.gain.set_value_at_time(0.0, now)
  volume.gain.linear_ramp_to_value_at_time(loudness, now + seconds / 2.0)
  volume.gain.linear_ramp_to_value_at_time(0.0, now + seconds)
  source.connect(filter)
  filter.connect(volume)
  volume.connect(context.destination)
  source.start(now)
  source.stop(now + seconds)
}

fn tone(pitch: F64, wave: OscillatorType, loudness: F64) {
  context = open_speaker()?.context else return
  now = context.current_time
  source = OscillatorNode(context, frequency: pitch, type: wave)
  volume = GainNode(context)
  volume.gain.set_value_at_time(loudness, now)
  volume.gain.exponential_ramp_to_value_at_time(0.001, now + 1.8)
  source.connect(volume)
  volume.connect(context.destination)
  source.start(now)
  source.stop(now + 1.8)
}

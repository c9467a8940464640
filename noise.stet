// Decides whether more samples would come home if frames were turned around ahead of some noise.
import ./frame { Channels, max_channels }
import ./window

// How many times as many samples are clearly more. It's a few times the error of a trial.
const clear_gain = 1.1

const probe_bits = 8 * (frame.body_start + frame.checksum_size)

// The bits of a header that have to be right for a module to write: all but those of the reach.
const header_bits = 8 * (frame.header_size - 2)

// A section, and the module behind it.
pub data Stage {
  // The share of probes that cross each wire unharmed.
  outbound: F64 = 1.0,
  returning: F64 = 1.0,
  // This is none if the module wouldn't write a window, or a reading wouldn't believe it.
  channels: Channels?,
  // Whether those shares are only guessed from a loss that wasn't traced to this section. It's
  // weighed all the same, but the section may be sound.
  is_guess: Bool = false,
}

pub fn Stage.loses_probes(self) -> Bool { @outbound < 1.0 or @returning < 1.0 }

pub fn Stage.is_shown_to_be_noisy(self) -> Bool { @loses_probes() and not @is_guess }

// Returns the section to turn frames around ahead of, if there is one. Each choice has to be
// clearly better than the last, so that light noise just ahead of heavy noise isn't named in its
// place.
pub fn section_to_give_up(stages: [Stage]) -> Int? {
  // It's never the lead-in, and never a section that wasn't shown to do damage.
  claim if result is some(section) {
    2 <= section <= stages.size
      and stages[section - 1].loses_probes()
      and not stages[section - 1].is_guess
  }

  samples = expected_samples(stages)
  var given_up: Int? = none, to_beat = samples[stages.size]
  for index, stage in reverse stages {
    if index > 0 and stage.is_shown_to_be_noisy() and samples[index] > clear_gain * to_beat {
      given_up = index + 1
      to_beat = samples[index]
    }
  }

  given_up
}

// For each position from 0, how many samples a frame that's turned around there can be expected to
// deliver. It supposes that bits are flipped independently.
fn expected_samples(stages: [Stage]) -> List<F64> {
  claim result.size == stages.size + 1

  // The share of probes that would get this far unharmed, and that would get home from here.
  var out = 1.0, home = 1.0

  // The samples that get this far unharmed, by the number of channels in their windows.
  var carried = [0.0; max_channels + 1], samples: List<F64> = [0.0]
  for stage in stages {
    out *= stage.outbound
    home *= stage.returning
    var delivered = 0.0
    for channels in 1..=max_channels {
      window_bits = 8 * window.size(channels)
      carried[channels] *= unharmed(window_bits, stage.outbound)
      if stage.channels == channels {
        carried[channels] += F64(channels) * unharmed(header_bits, out)
      }

      delivered += carried[channels] * unharmed(window_bits, home)
    }

    samples.push(delivered)
  }

  samples
}

// The odds that this many bits get through noise that leaves this share of probes unharmed.
fn unharmed(bits: Int, share: F64) -> F64 { share.pow(F64(bits) / F64(probe_bits)) }

// The share of probes that are left unharmed by noise that this many bits get through at these
// odds.
pub fn probe_share(bits: Int, odds: F64) -> F64 { odds.pow(F64(probe_bits) / F64(bits)) }

// A counter may also have counted a few frames that damage sent past their reach. The share is
// never quite 0, since a window is shorter than a probe, and may get through where no probe does.
pub fn share_unharmed(damaged: u32, sent: Int) -> F64 { F64(max(sent - damaged, 1)) / F64(sent) }

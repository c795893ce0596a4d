// What the page asks to have sounded. It's a port so that a test can listen.
import ./glass { Glass }
import ./glass_set { GlassSet }
import ./jug
import ./scale { Note, Standard, hertz }
import ./tunes

// A glass under a wet finger. `harmonic` is the one that meets the other glass's, and throbs.
pub data Voice { hertz: F64, harmonic: Int }

// `flow` is the strength of the stream, from 0 to 1.
pub data Duet { reference: Voice, own: Voice, flow: F64 }

// A browser can take a moment to start the sound. It stops it for a call, and may not start it at
// all until there's been a press. Muted sound is still `running`.
pub type Status = starting | running | stopped

pub port Speaker {
  // Keeps two glasses singing until the next call. None stops them.
  sing(duet: Duet?)

  // Sounds one note of a tune. Its loudness is from 0 to 1.
  ring(hertz: F64, seconds: F64, loudness: F64)
  set_muted(is_muted: Bool)
  status() -> Status
}

pub fn duet(glass: Glass, standard: Standard, plain_time: Int, is_eased: Bool) -> Duet {
  interval = glass.note.interval
  Duet {
    reference: Voice {
      hertz: hertz(glass.reference, standard),
      harmonic: interval.reference_harmonic,
    },
    own: Voice { hertz: hertz(glass.pitch(), standard), harmonic: interval.own_harmonic },
    flow: jug.flow_after(plain_time) * jug.thinning(is_eased),
  }
}

// Sounds a note on the glass that was poured for it. A full set never misses one.
pub fn ring_glass(set: GlassSet, note: Note, length: Duration, loudness: F64) {
  claim before Speaker.ring(frequency, _, _) {
    any glass in set.finished {
      glass.note == note and identical(frequency, hertz(glass.pitch(), set.standard))
    }
  }

  claim if set.finished.size == 8 { Speaker.ring.calls.size == 1 }

  pitch = tunes.pitch_on(set, note) else return
  Speaker.ring(hertz(pitch, set.standard), F64(length.ms()) / 1000.0, loudness)
}

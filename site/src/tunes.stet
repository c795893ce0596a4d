// The tunes, and how one is played on a set of glasses.
import ./glass_set { GlassSet }
import ./scale { Note, Pitch }

// `beat` is in milliseconds.
pub table Tune | title: Str         | beat: Int {
  joy          | "Joy to the World" | 190
  can_can      | "Can-Can"          | 270
  twinkle      | "Twinkle, Twinkle" | 520
}

// Notes that start together, with the melody's first, and how many beats they last.
pub data Chord { notes: List<Note>, beats: Int }

pub fn Tune.chords(self) -> List<Chord> {
  read(match self {
    :joy => """
      83--- 75-- 6 53----- 42- 31--- 2--- 1----- 5-
      64----- 6- 75----- 7- 853----- 8-
      83- 7- 64- 5- 53-- 4 31- 8- 83- 7- 64- 5- 53-- 4 31- 3-
      31- 3- 3- 3 4 53----- 4 3 25- 2- 2- 2 3 42----- 3 2
      1- 83--- 6- 53-- 4 31- 4- 35--- 25--- 1358-------
      """
    :can_can => """
      1--- 25 4 3 2 53- 5- 51 6 3 4 25- 2- 25 4 3 2 1 8 7 6 5 4 3 2
      1--- 25 4 3 2 53- 5- 51 6 3 4 25- 2- 25 4 3 2 1 5 2 3 135- 8-
      """
    :twinkle => """
      1 1 53 53 64 64 53- 42 42 31 31 25 25 1-
      53 53 42 42 31 31 25- 53 53 42 42 31 31 25-
      1 1 53 53 64 64 53- 42 42 31 31 25 257 1358-
      """
  })
}

// In each word, a digit is a degree of the scale, and a dash holds the chord for another beat.
fn read(notation: Str) -> List<Chord> {
  notation.words().list().map(word => Chord {
    notes: word.bytes.filter_map(digit => digit.to_digit(10)).map(degree => Note.all[degree - 1]),
    beats: 1 + word.count("-"),
  })
}

// The pitch that a note has on this set, however badly it came out. Every note that the page plays
// is looked up here.
pub fn pitch_on(set: GlassSet, note: Note) -> Pitch? {
  claim every glass in set.finished { glass.note != note or result == glass.pitch() }
  claim (result is none) == (every glass in set.finished { glass.note != note })
  claim if set.finished.size == 8 { result is not none }

  set.glass_for(note)?.pitch()
}

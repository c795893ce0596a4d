// A whole set of glasses in a row, from the lowest note to the highest. Each plays when it's
// pressed.
import ./glassware { Wineglass }
import ./outline
import ./recital
import ./scale { Note }

pub view Shelf() {
  <div class="shelf" role="group" aria-label="The glasses">
    for note in Note.all {
      glass = recital.set.glass_for(note) else continue
      <button
        class="plain place note-{note.name}"
        aria-label="Play {note.label}"
        on.click={recital.touch(note)}
      >
        <svg viewBox="-76 -228 152 244" aria-hidden="true">
          <Wineglass
            outline={outline.of(glass.shape())}
            water={glass.water}
            is_singing={recital.ring.running_for(note)}
          />
        </svg>
        <span class="name">{note.label}</span>
      </button>
    }
  </div>
}

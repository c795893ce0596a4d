// A whole set of glasses in a row, from the lowest note to the highest.
import ./glass_set { GlassSet }
import ./glassware { Wineglass }
import ./outline
import ./scale { Note }

pub view Shelf(set: GlassSet) {
  <div class="shelf" role="group" aria-label="The glasses">
    for note in Note.all {
      glass = set.glass_for(note) else continue
      <div class="place note-{note.name}">
        <svg viewBox="-76 -236 152 252" aria-hidden="true">
          <Wineglass outline={outline.of(glass.shape())} water={glass.water}/>
        </svg>
        <span class="name">{note.label}</span>
      </div>
    }
  </div>
}

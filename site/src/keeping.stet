// Keeps the player's place in the tab's own storage, so that a set outlasts a reload.
import ./game
import ./place { Place }
import ./tuning

const key = "place"

// What the tab held when this page last read or wrote it.
var kept: Text? = none

pub live kept_place: Place? = if @kept is some(text) { place.read(text) } else { none }

// If the page goes during a pour, that pour will have ended by leaving.
live current_place: Place? = if tuning.set.is_empty() {
  none
} else {
  Place {
    set: tuning.set,
    was_left: tuning.was_left or tuning.is_holding,
    is_on_last_screen: game.screen == :finale,
  }
}

// Back can revive an old page just as it was, though a later one has poured more glasses since.
task come_back {
  loop {
    found = Storage.get(:session, key)
    if found != @kept {
      @kept = found
      game.return_to(@kept_place)
    }

    await Window.wait_for(["pageshow"])
  }
}

// This follows a pour frame by frame, since a page isn't always told that it's going.
task keep {
  run while not game.is_friends_set
  restart on @current_place

  // An older place would come back with less water, so it's better to have none.
  if not Storage.set(:session, key, @current_place.map(place.write)) {
    _ = Storage.set(:session, key, none)
  }

  @kept = Storage.get(:session, key)
}

// The player's four switches. The browser keeps three of them, and shares those among its tabs.
import storage
import ./scale { Standard }

// This isn't saved, so that nobody comes back to a page that seems broken.
pub var is_muted = false

live saved_ears_only = storage.slot("ears-only", false)
pub live is_ears_only = @saved_ears_only.value

live saved_tap_to_pour = storage.slot("tap-to-pour", false)

// This is for the next pour. One that has begun ends in the way that it began.
pub live is_tap_to_pour = @saved_tap_to_pour.value

live saved_concert_pitch = storage.slot("concert-pitch", false)

// What the next set will be tuned to. A set that has been started has its own.
pub live standard: Standard = if @saved_concert_pitch.value { :concert } else { :house }

pub fn set_muted(is_on: Bool) { @is_muted = is_on }

pub fn set_ears_only(is_on: Bool) { @saved_ears_only.set(is_on) }

pub fn set_tap_to_pour(is_on: Bool) { @saved_tap_to_pour.set(is_on) }

pub fn set_concert_pitch(is_on: Bool) { @saved_concert_pitch.set(is_on) }

// The best score, which the browser keeps.
import storage
import ./glass_set { GlassSet }

live saved_score = storage.slot("best-score", 0)
pub live score = @saved_score.value

// A set counts only once it has all eight glasses. Counting it again changes nothing.
pub fn count(set: GlassSet) {
  if not set.is_complete() { return }
  points = set.score()
  @saved_score.change(best => best = max(best, points))
}

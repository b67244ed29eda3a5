// An address with no such case shows the usual one in its stead. It has no bookmark, so that it
// always opens at the title, where the warning is.
import ../story/script { scene_at }
import ./bookmarks
import ./case_file

pub var place = 0.0

pub fn start_at_the_title() { @place = 0.0 }

// To read on past the title is to read the case that's shown, and moves that case's bookmark.
pub fn move_to(next: F64) {
  stays_at_title = scene_at(@place) == :title and scene_at(next) == :title
  @place = next
  if not stays_at_title { bookmarks.save(case_file.tonight.seed, next) }
}

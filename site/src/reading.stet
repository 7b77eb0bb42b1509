// Where the reader has scrolled to: which chapter she's in, and what has gone out of her sight.
import page

pub type Chapter = carton | case | layer | pallet | truck | order | stairs | terms

pub var chapter = Chapter.carton

pub fn go_to(chosen: Chapter) {
  @chapter = chosen
  Window.scroll_to(chosen.name)
}

task follow_scrolling {
  loop {
    await Window.wait_for(["scroll", "resize"])
    line = reading_line()
    @chapter = Chapter.all.last_where(candidate => has_reached(candidate, line)) else :carton
  }
}

fn has_reached(candidate: Chapter, line: F64) -> Bool {
  page.rect("#{candidate.name}") is some(section) and section.y <= line
}

// Whether the first match has gone off the top of the window, or under the stage.
pub fn has_passed(selector: Str) -> Bool {
  page.rect(selector) is some(found) and found.y < story_top()
}

// Halfway down the part of the window that shows the story.
fn reading_line() -> F64 { (story_top() + F64(Window.size().1)) / 2.0 }

// On a phone the stage covers the top of the window.
fn story_top() -> F64 {
  if page.rect(".stage") is some(stage) and stage.x < 1.0 { stage.height } else { 0.0 }
}

// Which chapter the reader has scrolled to.
import page

pub type Chapter = carton | case | layer | pallet | truck | order | stairs | terms

pub var chapter = Chapter.carton

pub fn go_to(chosen: Chapter) {
  @chapter = chosen
  Window.scroll_to(chosen.name)
}

task follow_scrolling {
  loop {
    await Window.wait_for(["scroll", "resize"])
    line = reading_line()
    @chapter = Chapter.all.last_where(candidate => has_reached(candidate, line)) else :carton
  }
}

fn has_reached(candidate: Chapter, line: F64) -> Bool {
  page.rect("#{candidate.name}") is some(section) and section.y <= line
}

// Halfway down the part of the window that shows the story. On a phone the stage covers the rest.
fn reading_line() -> F64 {
  covered = if page.rect(".stage") is some(stage) and stage.x < 1.0 { stage.height } else { 0.0 }
  (covered + F64(Window.size().1)) / 2.0
}

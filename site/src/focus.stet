// Remembers a place on the page, so that the focus can go back there.

// The ids of the elements round that place that take the focus, outermost first, and then its own.
pub type Bookmark { ids: List<Text> }

pub fn Bookmark.new(id: Str) -> Bookmark {
  holders = Window.find("[id][tabindex]:has(#{id})", "id").map(found => found.0)
  Bookmark { ids: holders + ["{id}"] }
}

// Gives the focus to the innermost one that's still there, and can take it.
pub fn Bookmark.go_back(self) {
  for id in reverse @ids {
    if not Window.find("#{id}:is(button, [tabindex])", "id").is_empty() { return Window.focus(id) }
  }
}

// Which panes are marked to be filled. Panes that are cut from one outline are marked together.
import ./chart { Pane }
import ./peacock { outline_limit }

pub type Marks { by_outline: [Bool; outline_limit] = [false; outline_limit] }

pub fn Marks.of(outlines: [u32]) -> Marks {
  var marks = Marks {}
  for outline in outlines { marks.add(outline) }
  marks
}

pub fn Marks.has(self, pane: Pane) -> Bool { @by_outline[peacock.outline_of(pane)] }

pub fn Marks.add(edit self, pane: Pane) {
  claim every other: Pane {
    @has(other) == ((old self).has(other) or peacock.outline_of(other) == peacock.outline_of(pane))
  }

  @by_outline[peacock.outline_of(pane)] = true
}

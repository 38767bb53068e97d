// The word that has the pointer or the focus.
import ./route { Route }

pub var pointed: Text? = none

pub fn point_at(word: Text?) { @pointed = word }

// Enter lays the word that has the focus, so that's the one to show when no other is pointed at.
pub fn point_at_focus(route: Route) {
  focused = Window.find(".word:focus", "aria-label").map(((word, _)) => word)
  @pointed = focused.first_where(word => not route.has_used(word))
}

// The page's tooltips. Stet's keep the words that they opened with, so they're started over when
// those words go out of date.
import widgets/tooltips

var restarts = 0

pub view Tips() {
  <tooltips.Tooltips key={@restarts}/>
}

// Put this beside an element whose `data-tip` can change. It draws nothing.
//
// A restart takes away any tooltip, even one that's still true. So if the words change often, give
// the element's `id`, and a change only counts while the pointer or the focus is there.
pub view KeepFresh(tip: Text?, id: Text? = none) {
  task restart_the_tooltips {
    restart on tip

    if id is some(element) and not may_be_showing(element) { return }
    @restarts += 1
  }
}

// The pointer may have gone on from the element to its tooltip, which then stays up.
fn may_be_showing(id: Str) -> Bool {
  not Window.find("#{id}:is(:hover, :focus), [role=tooltip]:hover", "id").is_empty()
}

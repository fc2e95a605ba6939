// The words for where a pot is.
import ../../share/limits { area_limit, height_limit }
import ../../src/whereabouts { Whereabouts }

// The parts of a member's screen, in the order that they're shown.
pub table Phase | title: Str {
  ready         | "Ready to collect"
  in_kiln       | "In the kiln"
  being_loaded  | "Being loaded"
  held_up       | "Needs attention"
  waiting       | "Waiting"
  collected     | "Collected"
}

pub table phase_of(place: Whereabouts) -> Phase {
  :kiln_not_measured or :due(_) or :due_after(_) => :waiting
  :too_tall(_) or :too_wide(_) or :set_aside(_)  => :held_up
  :being_loaded(_)                               => :being_loaded
  :in_kiln(_, _)                                 => :in_kiln
  :ready(_)                                      => :ready
  :collected(_)                                  => :collected
}

pub fn summary(place: Whereabouts) -> Text {
  match place {
    :kiln_not_measured => "In the queue"
    :too_tall(_) => "Too tall"
    :too_wide(_) => "Too wide"
    :set_aside(_) => "Set aside"
    :due(1) => "In the next load"
    :due(turn) => "After {(turn - 1).with_noun("other load", "other loads")}"
    :due_after(loads) => "After {loads} loads or more"
    :being_loaded(shelf) => "Being loaded on shelf {shelf}"
    :in_kiln(_, shelf) => "On shelf {shelf}"
    :ready(_) => "Fired"
    :collected(_) => "Collected"
  }
}

// Says what's holding a pot up, if anything is.
pub fn explanation(place: Whereabouts) -> Text? {
  match place {
    :too_tall(limit) => height_limit(limit)
    :too_wide(limit) => area_limit(limit)
    :set_aside(reason) => reason
    else => none
  }
}

pub view StatusBadge(place: Whereabouts) {
  phase = phase_of(place)

  <span
    class="badge"
    class.success={phase is :ready}
    class.warning={phase is :being_loaded | :in_kiln}
    class.danger={phase is :held_up}
    class.next={place is :due(1)}
  >
    {summary(place)}
  </span>
}

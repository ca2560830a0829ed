// Picks the tests of a new build that have to be run.
import parallel
import ./histories { History }
import ./images { Image, Label }
import ./walk { Change, Walk }

pub type Reason = no_recorded_run | touched(Change)

pub data Selected { name: Text, reason: Reason }

pub spec fn may_be_left_out(history: History, new_image: Image, name: Str) -> Bool {
  history.records.get(name) is some(record)
    and walk.is_unaffected(history.image, new_image, name, record.has_passed)
}

// Whether the test has no record, or has one with the block or the word that the change is in. A
// store to the word counts only if the word is gone.
pub spec fn Reason.is_true_of(self, history: History, new_image: Image, name: Str) -> Bool {
  match self {
    :no_recorded_run => not history.records.has(name)
    :touched(change) => history.records.get(name) is some(record)
      and ((change.lost_store(history.image, new_image) is some(store)
          and record.has(history.image, store))
        or if change.unit(history.image) is some(unit) { record.has(history.image, unit) })
  }
}

// Returns the tests in the order of the new image.
pub fn select(history: History, new_image: Image) -> List<Selected> {
  // A test with no recorded run is always included.
  claim every label in new_image.labels {
    if label.is_test and not history.records.has(label.name) {
      result.has(Selected { name: label.name, reason: :no_recorded_run })
    }
  }

  // A test that's left out runs the same instructions and reads the same words as before, and ends
  // the same way. So one that comes to a changed or added instruction, or word, is selected.
  claim every label in new_image.labels {
    if history.is_true()
        and label.is_test
        and every chosen in result { chosen.name != label.name } {
      may_be_left_out(history, new_image, label.name)
    }
  }

  claim every chosen in result { chosen.reason.is_true_of(history, new_image, chosen.name) }

  walk = Walk(history.image, new_image)
  reasons = parallel.map(new_image.labels, label => reason_for(label, history, walk))

  var selected = List<Selected>()
  for at, label in new_image.labels {
    if reasons[at] is some(reason) { selected.push(Selected { name: label.name, reason }) }
  }

  selected
}

fn reason_for(label: Label, history: History, walk: Walk) -> Reason? {
  proved require walk.is_of(history.image, walk.new_image)
  claim match result {
    some(reason) => reason.is_true_of(history, walk.new_image, label.name)
    none => if history.is_true() and label.is_test {
      may_be_left_out(history, walk.new_image, label.name)
    }
  }

  if not label.is_test { return none }
  record = history.records.get(label.name) else return :no_recorded_run
  :touched(try walk.change_for(label.name, history.touched(record)))
}

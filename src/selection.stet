// Picks the tests of a new build that have to be run.
import parallel
import ./histories { History }
import ./images { Image, Label }
import ./walk { Change, Walk }

pub type Reason = no_recorded_run | touched(Change)

pub data Selected { name: Text, reason: Reason }

// Returns the tests in the order of the new image.
pub fn select(history: History, new_image: Image) -> List<Selected> {
  // A test with no recorded run is always included.
  claim every label in new_image.labels {
    if label.is_test and not history.records.has(label.name) {
      result.has(Selected { name: label.name, reason: :no_recorded_run })
    }
  }

  walk = Walk(history.image, new_image)
  reasons = parallel.map(new_image.labels, label => reason_for(label, history, walk))

  var selected = List<Selected>()
  for at, label in new_image.labels {
    if reasons[at] is some(reason) { selected.push(Selected { name: label.name, reason }) }
  }

  selected
}

fn reason_for(label: Label, history: History, walk: Walk) -> Reason? {
  proved require walk.is_of(history.image, walk.new_image)

  if not label.is_test { return none }
  record = history.records.get(label.name) else return :no_recorded_run
  :touched(try walk.change_for(label.name, history.touched(record)))
}

// Lets a side that has submitted change its points again.
import icons { Icon }
import ../../src/points

pub view TakeBackButton(case_id: Str) {
  <button on.click={await Server.points.take_back(case_id)}>
    <Icon name={icons.undo_2}/>"Take my points back"
  </button>
}

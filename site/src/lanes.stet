// How a route is named and drawn.
import icons { Icon }
import ../../share/lane { Lane, Mode }

pub fn lane_name(lane: Lane) -> Text { "{lane.origin} → {lane.destination} by {lane.mode.name}" }

pub view ModeIcon(mode: Mode) {
  match mode {
    :air => <Icon name={icons.plane}/>
    :sea => <Icon name={icons.ship}/>
    :rail => <Icon name={icons.train_front}/>
    :road => <Icon name={icons.truck}/>
  }
}

pub view LaneLabel(lane: Lane) {
  <span class="with-icon"><ModeIcon mode={lane.mode}/>{lane_name(lane)}</span>
}

// A robot's round of rechecks. It knows the map by names, so it outlasts changes to the map.

// The route leads from the stop before to `junction`, which is one end of the stretch to try.
pub data Stop { stretch: Text, junction: Text, route: List<Text> }

pub data Round {
  robot: Text,
  sent_at: Moment,
  stops: List<Stop>,
  home: List<Text>,  // from the last stop to the depot
  depot: Text,
  meters: Size,  // of the whole round, as it was dispatched
}

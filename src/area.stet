// Where the group lives: its local time, and how long it takes to drive between its places.
import graph
import time
import tzdata
import zone
import ./roster { Invalid, Road }

// The name that the roads use for the place where everyone is going.
pub const church = "church"

pub type Area {
  pub readonly time_zone: Text,
  pub readonly roads: List<Road>,
  clocks: zone.Zone,
  places: Map<Text, Size>,
  paths: List<graph.ShortestPaths>,
}

pub fn Area.new(time_zone: Str, roads: [Road]) -> Area {
  clocks = tzdata.load(time_zone) else fail Invalid { message: "{time_zone} isn't a time zone" }

  var places = Map<Text, Size>(), edges = List<(Int, Int)>()
  places[church] = 0
  for road in roads {
    from = number_place(edit places, road.between.0)
    to = number_place(edit places, road.between.1)
    edges.push((from, to))
  }

  network = graph.Network.undirected(places.size, edges) else panic("every place has a number")
  costs = roads.map(road => u32(road.minutes))
  paths = List.filled_by(places.size, place => network.shortest_paths([place], costs))
  Area { time_zone, roads, clocks, places, paths }
}

fn number_place(edit places: Map<Text, Size>, name: Str) -> Size {
  next = places.size
  places.get_or_insert(name, next)
}

fn Area.quickest(self, from: Str, to: Str) -> Duration? {
  1m * (try @paths[try @places.get(from)].cost(try @places.get(to)))
}

pub fn Area.reaches_church(self, place: Str) -> Bool { @quickest(place, church) is not none }

// Both places have to reach the church.
pub fn Area.drive(self, from: Str, to: Str) -> Duration {
  @quickest(from, to) else panic("a roster is refused unless every member can reach the church")
}

// When the clocks change, a time may be skipped or come twice. The later reading is the one that
// can't be too early for anybody.
pub fn Area.moment(self, date: time.Date, time_of_day: time.TimeOfDay) -> Moment {
  match @clocks.to_moment(zone.LocalTime { date, time: time_of_day }) {
    :unique(moment) | :ambiguous(_, moment) | :skipped(_, moment) => moment
  }
}

pub fn Area.end_of_day(self, date: time.Date) -> Moment {
  @clocks.start_of_day(date.plus_days(1) else panic("the clock is before the year 9999"))
}

pub fn Area.date(self, moment: Moment) -> time.Date { @clocks.to_local(moment).date }

// Returns a time such as 04:35.
pub fn Area.clock(self, moment: Moment) -> Text { @clocks.format("%H:%M", moment) }

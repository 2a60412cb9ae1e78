import holidaycron { Firing, TimeZone }
import time
import tzdata

pub fn moment(text: Str) -> Moment { time.parse(text) else panic("not a time") }

pub fn named(name: Str) -> TimeZone {
  TimeZone.from_zone(tzdata.load(name) else panic("not a zone"))
}

pub fn labels(firings: [Firing]) -> List<Text> { firings.map(firing => "{firing}") }

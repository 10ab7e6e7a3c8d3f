// The player's best result for each of the five nights, which is kept in the browser.
import json { Json }
import storage
import ./rules/nights { Classic }
import ./rules/shift { stars_for }

// The lowest that the water has peaked on a night that was saved, by the night's name.
data Records { lowest_peaks: Map<Text, Int> = Map() }
Records is Json

live saved = storage.slot("records", Records {})

pub fn lowest_peak(night: Classic) -> Int? { @saved.value.lowest_peaks.get(night.name) }

pub fn stars(night: Classic) -> Int { stars_for(lowest_peak(night) else return 0) }

pub fn enter(night: Classic, peak: Int) {
  name = night.name
  @saved.change(it => it.lowest_peaks[name] = min(it.lowest_peaks.get(name) else peak, peak))
}

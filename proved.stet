// The proofs about a whole run, which are in terms of what a Controller's user sees. Each gives a
// real Controller any list of events, and makes its claims about the ticks. No program uses them.
import ./fermenter { Alarm, Controller, Settings, Span, Step, Tenths }
import ./no_change { Plateau }
import ./profile { micros_of }

part proved/alarms, proved/compressor, proved/soaks

pub type Event = tick(MonotonicTime, Int?) | load(List<Step>, MonotonicTime, Span)

// Whether a reading is usable, and within the band of a temperature.
fn is_at(settings: Settings, reading: Int?, temperature: Tenths) -> Bool {
  reading is some(tenths)
    and settings.sensor_min <= tenths <= settings.sensor_max
    and temperature - settings.band <= tenths <= temperature + settings.band
}

// The times when a gate is known to have been out of order.
import ./input

// An outage with no end is still going on.
pub data Outage { start: Moment, end: Moment? }

pub fn parse(text: Str) -> List<Outage> {
  var outages = List<Outage>()
  input.each_row(text, ["start", "end"], row => {
    start = row.time("start")
    end = if row.cell("end").is_empty() { none } else { row.time("end") }
    if end is some(time) and time < start { fail row.invalid("end is before start") }
    outages.push(Outage { start, end })
  })

  outages
}

pub spec fn is_out_at(outage: Outage, time: Moment) -> Bool {
  outage.start <= time and (outage.end is not some(end) or time <= end)
}

pub fn any_between(outages: [Outage], arrival: Moment, departure: Moment) -> Bool {
  // If this says no, then every gate was working at every instant of the stay.
  claim if not result {
    every outage in outages {
      every time: Moment {
        if arrival <= time <= departure { not is_out_at(outage, time) }
      }
    }
  }

  outages.any(outage => outage.start <= departure and arrival <= (outage.end else arrival))
}

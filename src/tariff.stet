// What a stay costs.
import ./input

pub type Money = Decimal(2)
type Price = Money where 0 <= it <= 1_000_000
type Minutes = Int where 1 <= it <= 1_000_000_000

// This is more than any two Moments are apart.
const max_stay_minutes = 20_000_000_000

data Band { up_to: Minutes, fee: Price }

pub type Tariff { bands: List<Band> } where not bands.is_empty(), is_rising(bands)

fn is_rising(bands: [Band]) -> Bool {
  claim result == every i in 0..bands.size {
    every j in i + 1..bands.size {
      bands[i].up_to < bands[j].up_to and bands[i].fee <= bands[j].fee
    }
  }

  for i in 1..bands.size {
    if not bands[i].may_follow(bands[i - 1]) { return false }
  }

  true
}

fn Band.may_follow(self, earlier: Band) -> Bool { earlier.up_to < @up_to and earlier.fee <= @fee }

pub fn parse(text: Str) -> Tariff {
  var bands = List<Band>()
  input.each_row(text, ["up_to_minutes", "fee"], row => {
    band = Band {
      up_to: parse_minutes(row.cell("up_to_minutes"))
        else fail row.invalid("up_to_minutes must be a whole number from 1 to 1000000000"),
      fee: parse_price(row.cell("fee"))
        else fail row.invalid("fee must be an amount from 0 to 1000000, with at most 2 decimals"),
    }

    if bands.last() is some(earlier) and not band.may_follow(earlier) {
      fail row.invalid("a band must be longer than the one above it, and cost no less")
    }

    bands.push(band)
  })

  if bands.is_empty() { fail input.invalid(1, "the tariff has no bands") }
  Tariff { bands }
}

fn parse_minutes(text: Str) -> Minutes? { Minutes.of(try text.to_int()) }
fn parse_price(text: Str) -> Price? { Price.of(try Money.read(text)) }

// A minute that has begun counts as a whole one.
pub fn started_minutes(length: Duration) -> Int { length.micros().ceil_div(60_000_000) }

// A stay that outlasts the last band pays for that band, and starts again from the first.
pub fn Tariff.fee(self, minutes: Int) -> Money {
  require 1 <= minutes <= max_stay_minutes
  claim never panics  // In particular, no fee overflows.

  last = @bands[@bands.size - 1]
  whole_rounds = (minutes - 1) / last.up_to
  last.fee * whole_rounds + @band_fee(minutes - whole_rounds * last.up_to)
}

fn Tariff.band_fee(self, minutes: Int) -> Price {
  require minutes <= @bands[@bands.size - 1].up_to

  // It's the fee of a band that's long enough, and no such band is cheaper.
  claim any band in @bands { minutes <= band.up_to and result == band.fee }
  claim every band in @bands {
    if minutes <= band.up_to { result <= band.fee }
  }

  band =
    @bands.first_where(band => minutes <= band.up_to) else panic("the last band is long enough")
  band.fee
}

pub proof fn every_stay_has_a_fee(arrival: Moment, departure: Moment) {
  require arrival < departure
  claim 1 <= started_minutes(departure - arrival) <= max_stay_minutes
}

pub proof fn leaving_sooner_never_costs_more(tariff: Tariff, shorter: Int, longer: Int) {
  require 1 <= shorter <= longer <= max_stay_minutes
  claim 0 <= tariff.fee(shorter) <= tariff.fee(longer)
}

pub proof fn pays_for_the_cheapest_band_that_covers_it(tariff: Tariff, minutes: Int) {
  require 1 <= minutes <= tariff.bands[tariff.bands.size - 1].up_to
  claim any band in tariff.bands { minutes <= band.up_to and tariff.fee(minutes) == band.fee }
  claim every band in tariff.bands {
    if minutes <= band.up_to { tariff.fee(minutes) <= band.fee }
  }
}

pub proof fn each_round_adds_the_last_bands_fee(tariff: Tariff, minutes: Int, longer: Int) {
  require 1 <= minutes <= longer <= max_stay_minutes
  require longer == minutes + tariff.bands[tariff.bands.size - 1].up_to
  claim tariff.fee(longer) == tariff.fee(minutes) + tariff.bands[tariff.bands.size - 1].fee
}

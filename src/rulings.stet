// The stays that reviewers billed or waived, and the pairs that they rejected.
import ./decisions { Decision, Ids, Verdict }
import ./ledger
import ./overlaps { Parked }
import ./readings
import ./tariff { Money, Tariff }
import ./timeline { Pair, Timeline }

pub data DecidedStay {
  decision: Size,  // Its place among the decisions.
  verdict: Verdict,
  pair: Pair,
  plate: Text,
  minutes: Int,
  fee: Money,
}

pub fn DecidedStay.parked(self, lot: Timeline) -> Parked {
  Parked.of(lot, @pair, lot.number_of(@plate))
}

pub data Rulings {
  stays: List<DecidedStay> = [],           // In order of their entries.
  rejected: Map<Text, Set<Text>> = Map(),  // The exits' ids, by the entry's.
}

pub fn Rulings.rejects(self, entry_id: Str, exit_id: Str) -> Bool {
  @rejected.get(entry_id) is some(exits) and exits.has(exit_id)
}

pub fn Rulings.decided_pairs(self) -> List<Pair> { @stays.map(stay => stay.pair) }

spec fn is_on(stay: DecidedStay, lot: Timeline) -> Bool {
  ledger.exit_follows_entry(lot.readings, stay.pair) and lot.numbers.has(stay.plate)
}

pub spec fn Rulings.are_on(self, lot: Timeline) -> Bool {
  every stay in @stays { is_on(stay, lot) }
}

pub spec fn Rulings.has_reading(self, reading: Size) -> Bool {
  any stay in @stays { ledger.has_reading(stay.pair, reading) }
}

// Whether the pair may still be a stay or a rival.
pub spec fn Rulings.leave_open(self, pair: Pair, lot: Timeline) -> Bool {
  not @has_reading(pair.entry)
    and not @has_reading(pair.exit)
    and lot.readings.get(pair.entry) is some(entry)
    and lot.readings.get(pair.exit) is some(exit)
    and not @rejects(entry.id, exit.id)
}

spec fn are_named(pair: Pair, ids: Ids, lot: Timeline) -> Bool {
  lot.readings.get(pair.entry)?.id == ids.entry and lot.readings.get(pair.exit)?.id == ids.exit
}

// The stay is just what its row says. It costs what the tariff does, unless it's waived.
spec fn is_as_decided(
  stay: DecidedStay,
  decisions: [Decision],
  lot: Timeline,
  prices: Tariff,
) -> Bool {
  decisions.get(stay.decision) is some(decision)
    and decision.action is :bill_or_waive(verdict, ids, plate)
    and stay.verdict == verdict
    and stay.plate == plate
    and are_named(stay.pair, ids, lot)
    and is_on(stay, lot)
    and (stay.minutes - 1) * 60_000_000
      < lot.length(stay.pair).micros()
      <= stay.minutes * 60_000_000
    and if verdict == :bill { stay.fee == prices.fee(stay.minutes) } else { stay.fee == 0 }
}

// There's a stay for each row that bills or waives, and no other stay or rejection than the rows'.
pub spec fn Rulings.carry_out(self, decisions: [Decision], lot: Timeline, prices: Tariff) -> Bool {
  (every stay in @stays { is_as_decided(stay, decisions, lot, prices) })
    and has_every_row(@stays, decisions)
    and every ids: Ids { @rejects(ids.entry, ids.exit) == is_rejected(ids, decisions) }
}

spec fn has_every_row(stays: [DecidedStay], decisions: [Decision]) -> Bool {
  every at, decision in decisions {
    if decision.action is :bill_or_waive(_, _, _) {
      any stay in stays { stay.decision == at }
    }
  }
}

spec fn is_rejected(ids: Ids, decisions: [Decision]) -> Bool {
  any decision in decisions { decision.action == :reject(ids) }
}

// The decisions have to have passed `conflicts.check`.
pub fn of(decisions: [Decision], lot: Timeline, prices: Tariff) -> Rulings {
  proved require has_plates(lot, decisions)
  claim if succeeds {
    result.carry_out(decisions, lot, prices) and are_in_order(result.stays)
  }

  claim if succeeds { bill_nobody_twice(result.stays, lot) }

  stays = decided_stays(decisions, lot, prices)
  refuse_double_bills(stays.filter(stay => stay.verdict == :bill), decisions, lot)
  Rulings { stays, rejected: rejected_pairs(decisions) }
}

fn decided_stays(decisions: [Decision], lot: Timeline, prices: Tariff) -> List<DecidedStay> {
  proved require has_plates(lot, decisions)
  claim are_in_order(result) and has_every_row(result, decisions)
  claim every stay in result { is_as_decided(stay, decisions, lot, prices) }

  places = readings.places_of(decisions.flat_map(decision => decision.action.ids()), lot.readings)
  var stays = List<DecidedStay>()
  for at, decision in decisions {
    invariant has_every_row(stays, decisions[..at])

    :bill_or_waive(verdict, ids, plate) = decision.action else continue
    pair = find_pair(ids, places, lot)
    minutes = tariff.started_minutes(lot.length(pair))
    fee: Money = if verdict == :bill { prices.fee(minutes) } else { 0 }
    stays.push(DecidedStay { decision: at, verdict, pair, plate, minutes, fee })
  }

  stays.sort_by_int(stay => stay.pair.entry)
  stays
}

fn rejected_pairs(decisions: [Decision]) -> Map<Text, Set<Text>> {
  claim every ids: Ids {
    (result.get(ids.entry) is some(exits) and exits.has(ids.exit)) == is_rejected(ids, decisions)
  }

  var rejected = Map<Text, Set<Text>>()
  for at, decision in decisions {
    invariant every ids: Ids {
      (rejected.get(ids.entry) is some(exits) and exits.has(ids.exit))
        == is_rejected(ids, decisions[..at])
    }

    if decision.action is :reject(ids) { rejected.get_or_insert(ids.entry, Set()).add(ids.exit) }
  }

  rejected
}

fn find_pair(ids: Ids, places: Map<Text, Size>, lot: Timeline) -> Pair {
  pair = Pair {
    entry: places.get(ids.entry) else panic("a decided entry is on the timeline"),
    exit: places.get(ids.exit) else panic("a decided exit is on the timeline"),
  }

  if not timeline.is_in_order(lot.readings, pair) { panic("a decided exit follows its entry") }
  pair
}

spec fn has_plates(lot: Timeline, decisions: [Decision]) -> Bool {
  every decision in decisions {
    if decision.action is :bill_or_waive(_, _, plate) { lot.numbers.has(plate) }
  }
}

spec fn are_in_order(stays: [DecidedStay]) -> Bool {
  every at, stay in stays {
    every earlier in 0..at { stays[earlier].pair.entry <= stay.pair.entry }
  }
}

// No plate is billed twice for the same time.
pub spec fn bill_nobody_twice(stays: [DecidedStay], lot: Timeline) -> Bool {
  (every stay in stays { is_on(stay, lot) }) and every one in stays {
    every other in stays { not is_double_bill(one, other, lot) }
  }
}

spec fn is_double_bill(a: DecidedStay, b: DecidedStay, lot: Timeline) -> Bool {
  a != b
    and a.verdict == :bill
    and b.verdict == :bill
    and a.plate == b.plate
    and lot.readings[a.pair.entry].time < lot.readings[b.pair.exit].time
    and lot.readings[b.pair.entry].time < lot.readings[a.pair.exit].time
}

fn refuse_double_bills(bills: [DecidedStay], decisions: [Decision], lot: Timeline) {
  proved require are_in_order(bills), every bill in bills { is_on(bill, lot) }
  claim if succeeds { bill_nobody_twice(bills, lot) }

  parked = bills.map(bill => bill.parked(lot))
  var clashing = List<Size>()
  for at, is_overlapped in overlaps.find(parked) {
    if is_overlapped { clashing.push(at) }
  }

  clashing.sort_by_int(at => bills[at].decision)
  earlier = clashing.first() else return
  later = clashing[1..].first_where(at => parked[at].overlaps(parked[earlier]))
    else panic("an overlap is of two stays")
  fail decisions[bills[later].decision].refusal(
    "{bills[later].plate} was already billed for some of this time on "
      + decisions[bills[earlier].decision].location()
  )
}

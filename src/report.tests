import ./samples

fn report_of(lines: Str) -> Report {
  lot = samples.timeline_of(lines)
  of(lot, pairing.pair_up(lot, samples.rules()), samples.rules().tariff)
}

const mixed_day = """
  a 1 07:00 entry AB10CDE 0.8
  b 1 07:10 entry LM44NPR 1
  c 1 07:20 entry XY77XYX 0.9
  d 1 07:30 entry AB1OCDE 0.9
  e 1 09:00 exit  XY77XYX 0.9
  f 1 17:00 exit  AB1?CDE 0.6
  g 1 18:00 exit  =SUM(A1) 0.05
  h 2 15:10 exit  LM44NPR 1
  """

test "only firm stays are in the file for billing" {
  report = report_of(mixed_day)
  expect report.firm.lines()[1..] == [
    "XY77XYX,2.00,100,58,c,2027-02-01T07:20:00Z,XY77XYX,0.90,e,2027-02-01T09:00:00Z,XY77XYX,0.90",
  ]
  expect report.summary == "1 firm stay, 2 doubtful stays, 2 unmatched readings"
}

test "a rival is listed in the same case as the stay that it competes with" {
  rows = csv.rows(report_of(mixed_day).review, ',')
  expect rows.map(row => (row[..6] + [row[7], row[11]]).join(",")) == [
    "case,role,doubts,plate,fee,minutes,entry_id,exit_id",
    "1,proposed,long_stay,LM44NPR,12.50,1920,b,h",
    "2,proposed,close_rival,AB1OCDE,4.50,570,d,f",
    "2,rival,,,4.50,600,a,f",
  ]
}

test "an unmatched reading names its case, and can't run as a formula" {
  expect csv.rows(report_of(mixed_day).unmatched, ',').map(row => row.join(",")) == [
    "id,time,plate,confidence,direction,case",
    "a,2027-02-01T07:00:00Z,AB10CDE,0.80,entry,2",
    "g,2027-02-01T18:00:00Z,'=SUM(A1),0.05,exit,",
  ]
}

// Leaves donors out of large sets of rows in a built program, and prints how long that takes.
import standin { LeftOut, Observation }
import time { Date }

fn day(number: Int) -> Date {
  Date.of(2020, 1, 1)?.plus_days(number) else panic("the day is in range")
}

fn rows_of(unit: Str, from: Size, to: Size) -> List<Observation> {
  List.filled_by(to - from, t => Observation { unit, date: day(from + t), outcome: F64(t) })
}

// The stores that opened late have `late_days` rows each, and the others have one for every day.
fn leaves_out_late_stores(full_count: Size, late_count: Size, days: Size, late_days: Size) -> Bool {
  missing_count = days - late_days
  expected = List.filled_by(late_count, j => {
    LeftOut { donor: "late {j.zero_pad(6)}", first_missing: day(0), missing_count }
  })

  var full_rows = rows_of("mine", 0, days)
  for j in 0..full_count { full_rows.append(rows_of("store {j}", 0, days)) }
  rows = expected.reversed().flat_map(late => rows_of(late.donor, missing_count, days)) + full_rows

  change = day(days - 90)
  start = Clock.monotonic()
  (study, left_out) = standin.study_leaving_out_donors(rows, "mine", change)
  Console.print("{rows.size} rows, {left_out.size} donors left out: {Clock.monotonic() - start}")
  left_out == expected and study == standin.study_from(full_rows, "mine", change)
}

fn main() -> u8 {
  // The second has ten billion holes, so it would take far too long to visit each of them.
  passed =
    leaves_out_late_stores(3000, 1000, 455, 300) and leaves_out_late_stores(2, 100_000, 100_000, 1)
  if passed { 0 } else { 1 }
}

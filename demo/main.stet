// Market Street began to stay open late on 17 August. Did that raise its sales?
//
// The data is made up. Market Street is a blend of three other stores, plus noise, plus 600 a week
// after the change.
import csv
import standin { Effect, Observation, Report }
import time { Date }

const sales_csv: Str = embed "sales.csv"

// How closely the stand-in has to track weekly sales. Choose this before you see the answer.
const tolerance = 100.0

data Sale { store: Text, week_ending: Date, sales: F64 }
Sale is csv.Csv

fn main() {
  rows = csv.decode<Sale>(sales_csv, ',')
    .map(sale => Observation { unit: sale.store, date: sale.week_ending, outcome: sale.sales })
  change = Date.of(2026, 8, 17) else panic("that's a date")
  report = standin.analyze(standin.study_from(rows, "Market Street", change), tolerance)

  print_blend(report)
  match report.verdict {
    :poor_fit => Console.print("That's more than {tolerance}, so no effect is claimed.")
    :estimate(effect) => print_effect(effect)
  }
}

fn print_blend(report: Report) {
  Console.print("The stand-in for Market Street is:")
  for share in report.blend.sorted_by(share => -share.weight) {
    if share.weight > 0.0 {
      Console.print("{column(share.weight * 100.0, 1)}% {share.donor}")
    }
  }

  Console.print("Before the change, it missed by about {report.fit_error.to_fixed(0)} a week.")
}

fn print_effect(effect: Effect) {
  Console.print("\nWeek ending   Actual Stand-in      Gap")
  for week in effect.later {
    Console.print("{week.date} {column(week.actual)}{column(week.stand_in)}{column(week.gap)}")
  }

  Console.print(
    "\nThe gap is {effect.mean_gap.to_fixed(0)} a week, and {effect.total_gap.to_fixed(0)} in all."
  )
  Console.print("Its placebo rank is {effect.rank} (p = {effect.rank.p_value().to_fixed(3)}).")
}

fn column(number: F64, places: Int = 0) -> Text { number.to_fixed(places).pad_start(9) }

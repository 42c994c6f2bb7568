// Market Street and the Superstore began to stay open late on 17 August. Did that raise their
// sales?
//
// The data is made up. Market Street is a blend of three other stores, plus noise, plus 600 a week
// after the change. The Superstore is over three times as large as any other store, so its donors
// have to be scaled. It gains 8%.
import csv
import standin { Effect, Observation, Report, Sizing }
import time { Date }

const sales_csv: Str = embed "sales.csv"
const changed_stores: List<Text> = ["Market Street", "Superstore"]

// How closely the stand-in has to track weekly sales. Choose this before you see the answer.
const tolerance = 100.0

data Sale { store: Text, week_ending: Date, sales: F64 }
Sale is csv.Csv

fn main() {
  rows = csv.decode<Sale>(sales_csv, ',')
    .map(sale => Observation { unit: sale.store, date: sale.week_ending, outcome: sale.sales })
  print_study(rows, "Market Street", :as_they_are)
  Console.print("")
  print_study(rows, "Superstore", :scaled)
}

fn print_study(rows: [Observation], store: Str, sizing: Sizing) {
  // A store that changed can't be a donor for the other.
  kept = rows.filter(row => row.unit == store or not changed_stores.has(row.unit))
  change = Date.of(2026, 8, 17) else panic("that's a date")
  report = standin.analyze(standin.study_from(kept, store, change), tolerance, sizing)

  print_blend(store, report)
  match report.verdict {
    :poor_fit => Console.print("That's more than {tolerance}, so no effect is claimed.")
    :estimate(effect) => print_effect(effect)
  }
}

fn print_blend(store: Str, report: Report) {
  Console.print("The stand-in for {store} is:")
  for share in report.blend.sorted_by(share => -share.weight) {
    if share.weight > 0.0 {
      scaling = if share.factor == 1.0 { "" } else { ", times {share.factor.to_fixed(2)}" }
      Console.print("{column(share.weight * 100.0, 1)}% {share.donor}{scaling}")
    }
  }

  Console.print("Before the change, it missed by about {report.fit_error.to_fixed(0)} a week.")
}

fn print_effect(effect: Effect) {
  Console.print("\nWeek ending   Actual Stand-in      Gap")
  for week in effect.later {
    Console.print("{week.date} {column(week.actual)}{column(week.stand_in)}{column(week.gap)}")
  }

  Console.print(
    "\nThe gap is {effect.mean_gap.to_fixed(0)} a week, and {effect.total_gap.to_fixed(0)} in all."
  )
  Console.print("Its placebo rank is {effect.rank} (p = {effect.rank.p_value().to_fixed(3)}).")
  if effect.lift is some(lift) { Console.print("The lift is {(lift * 100.0).to_fixed(1)}%.") }
}

fn column(number: F64, places: Int = 0) -> Text { number.to_fixed(places).pad_start(9) }

import csv
import ./tiny_club { roses }

test "a name with a comma or a quote stays in its cell, and none is taken for a formula" {
  sheet = Sheet {
    outing: Outing { ..roses, name: "Tea, cake" },
    going: [`Ann "Nan" Lee`],
    waiting: [],
  }

  text = Handout { sheets: [sheet], left_out: ["=1+1"] }.csv_text()
  expect csv.rows(text, ',')[1..].map(row => row.join(" | "))
    == [`Tea, cake | Ann "Nan" Lee | Going`, " | '=1+1 | Left out"]
}

// The plans that the tests of seats start from.
import test_tabs { BrowserTab, open_tab }
import ./sample_names { harcombe, matinee }
import ./steps { give_seats, open_with_replies }

// This is the best mix, with 12 seats for the matinée.
pub fn open_small_matinee() -> BrowserTab {
  tab = open_tab("/")
  tab.click("Best mix: use it")
  give_seats(tab, matinee, 12)
  tab
}

// These are the nine whom that leaves out.
pub const with_no_seat: List<Text> = [
  "June Appleby", "Maureen Kelly", "Mei Wong", "Muriel Gale", "Pauline West", "Rose Tembo",
  "Terence Boyd", "Ursula Klein", "Vera Sokol",
]

// Harcombe and the matinée have one seat each. Both suit Ann, and only Harcombe suits Bob and Cy.
pub fn open_ann_bob_and_cy() -> BrowserTab {
  tab = open_with_replies([
    "Ann,Gardens Theatre,Tue Wed,60,5000",
    "Bob,Gardens,Tue,60,5000",
    "Cy,Gardens,Tue,60,5000",
  ])
  for outing in [harcombe, matinee] { give_seats(tab, outing, 1) }
  tab
}

import test_tabs { css }
import ./readers { reply_row }
import ./seated_clubs { open_ann_bob_and_cy }
import ./steps { open_replies_tab }

with test_tabs

test "the table gives each reply, and what the member can go on" {
  tab = open_replies_tab()
  expect tab.is_visible("96 replies") and tab.has_text(css(".replies header"), "made up")
  expect reply_row(tab, 1) == "Ada Whitlock | Gardens, Games | Fri | £25 | 1 km | Left out | "
  expect reply_row(tab, 4)
    == "Amara Okafor | Gardens, History, Theatre, Art | Tue, Wed, Fri | £50 | 4 km | "
      + "Has an outing | Harcombe House gardens, West End matinée, Castle ramparts tour"
}

test "the table only gives the outings on which a member has a seat" {
  tab = open_ann_bob_and_cy()
  tab.click("Replies")
  expect [1, 2, 3].map(number => reply_row(tab, number)) == [
    "Ann | Gardens, Theatre | Tue, Wed | £60 | 5 km | Has an outing | West End matinée",
    "Bob | Gardens | Tue | £60 | 5 km | Has an outing | Harcombe House gardens",
    "Cy | Gardens | Tue | £60 | 5 km | Left out | ",
  ]
}

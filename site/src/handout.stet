// The lists that get handed round. They hold nothing of a member but the name.
import ./bars { most_popular_first }
import ./lists { OutingList }
import ./reach { Member, Outing }
import ./spreadsheet

pub data Handout { sheets: List<Sheet>, left_out: List<Text> }
pub data Sheet { outing: Outing, going: List<Text>, waiting: List<Text> }

// The outings come in the order of their bars.
pub fn Handout.new(
  members: [Member],
  on_offer: [Outing],
  lists: [OutingList],
  left_out: [Member],
) -> Handout {
  sheets = most_popular_first(members, on_offer).filter_map(outing => {
    list = try lists.first_where(it => it.outing == outing)
    Sheet {
      outing,
      going: list.going.map(at => members[at].name),
      waiting: list.waiting.map(at => members[at].name),
    }
  })

  Handout { sheets, left_out: left_out.map(member => member.name) }
}

pub fn Handout.csv_text(self) -> Text {
  spreadsheet.csv_text(writer => {
    writer.write_row(["Outing", "Name", "Status"])
    for sheet in @sheets {
      for name in sheet.going { writer.write_row([sheet.outing.name, name, "Going"]) }
      for name in sheet.waiting { writer.write_row([sheet.outing.name, name, "Waiting"]) }
    }

    for name in @left_out { writer.write_row(["", name, "Left out"]) }
  })
}

// The made-up club that the page opens with.
import ./club { Club }
import ./reach { Interest, Metres, Outing, Price, Weekday }
import ./replies
import ./season { Season }

const replies_file: Str = embed "sample_replies.csv"

table Idea      | title: Str                  | interest: Interest | day: Weekday | price: Price | walk: Metres {
  harcombe      | "Harcombe House gardens"    | :gardens           | :tuesday     | 34           | 2500
  matinee       | "West End matinée"          | :theatre           | :wednesday   | 48           | 800
  castle        | "Castle ramparts tour"      | :history           | :tuesday     | 26           | 2200
  cathedral     | "Cathedral and old town"    | :history           | :wednesday   | 28           | 3000
  flower_show   | "Spring flower show"        | :gardens           | :thursday    | 38           | 3000
  gallery       | "City gallery day"          | :art               | :thursday    | 30           | 2000
  band          | "Brass band in the park"    | :music             | :monday      | 5            | 300
  walled_garden | "Walled garden by minibus"  | :gardens           | :monday      | 10           | 400
  tea_dance     | "Afternoon tea dance"       | :music             | :thursday    | 8            | 200
  bowls         | "Bowls and a pub lunch"     | :games             | :tuesday     | 12           | 300
  comedy        | "Village players’ comedy"   | :theatre           | :friday      | 9            | 100
  canal         | "Canal boat cruise"         | :boats             | :monday      | 18           | 150
  vineyard      | "Vineyard lunch"            | :food              | :thursday    | 42           | 1000
  railway       | "Steam railway"             | :railways          | :friday      | 24           | 300
  seaside       | "Fish and chips by the sea" | :food              | :friday      | 14           | 500
  wetland       | "Wetland bird hides"        | :wildlife          | :wednesday   | 9            | 1600
}

// An old plan's ids count up from 0, and may be its secretary's own outings'. These keep clear of
// them, so that after Start again a form can't take a made-up outing for its own.
const first_id = 1_000_000

fn Idea.outing(self) -> Outing {
  id = first_id + Int(self)
  Outing { id, name: @title, interest: @interest, day: @day, price: @price, walk: @walk }
}

// The season starts as it does every year, with the three favourites.
fn make_club() -> Club {
  members = replies.read(replies_file) catch _ { panic("the sample replies can't be read") }
  var season = Season(5)
  for idea in [Idea.harcombe, Idea.matinee, Idea.castle] { season.add(idea.outing()) }
  Club(members, Idea.all.map(idea => idea.outing()), season)
}

pub const sample_club = make_club()

// The club as it stands, and the changes that the secretary can make to it.
import ./reach { Member, Outing }
import ./sample { sample_club }
import ./season { Season }

pub var club = sample_club

// What the season would hold after a press of the control that's being pointed at.
pub var preview: List<Outing>? = none

pub var selected_names = Set<Text>()

pub live members = @club.members
pub live on_offer = @club.outings
pub live season = @club.season
pub live reached = reach.reached(@members, @season.outings)
pub live left_out = reach.left_out(@members, @season.outings)
pub live selected = @left_out.filter(member => @selected_names.has(member.name))

fn change_season(make_change: fn(edit Season)) {
  var changed = copy @season
  make_change(edit changed)
  @club.set_season(changed)
  @preview = none

  // Whoever now has an outing leaves the selection for good.
  select(@selected)
}

pub fn select(people: [Member]) { @selected_names = Set.of(people.map(member => member.name)) }

pub fn toggle_selected(name: Str) {
  if @selected_names.has(name) {
    @selected_names.swap_remove(name)
  } else {
    @selected_names.add(name)
  }
}

pub fn show_preview(outings: [Outing]) { @preview = outings }

pub fn end_preview() { @preview = none }

pub fn add(outing: Outing) { change_season(it => it.add(outing)) }

pub fn add_with_new_place(outing: Outing) {
  change_season(it => {
    it.resize(it.places + 1)
    it.add(outing)
  })
}

pub fn remove(id: Int) { change_season(it => it.remove(id)) }

pub fn toggle_pin(id: Int) { change_season(it => it.toggle_pin(id)) }

pub fn resize(places: Int) { change_season(it => it.resize(places)) }

pub fn clear() { change_season(it => it.clear()) }

pub fn adopt(season: Season) { change_season(it => it = season) }

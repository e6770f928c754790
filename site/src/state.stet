// The club as it stands, and the changes that the secretary can make to it.
import clock { random_id }
import storage
import extra/undo
import widgets/toasts
import ./club { Club }
import ./lists { draw_up, trips_by_name }
import ./reach { Member, Outing }
import ./reply_files
import ./sample { sample_club }
import ./season { Season }

var history = undo.History<Club>.new(max_steps: 100)

// After a change in another tab, an undo here would erase that tab's work.
live saved = storage.slot("club", sample_club, on.outside_change: forget_history())

// What the season would hold after a press of the control that's being pointed at.
pub var preview: List<Outing>? = none

pub var selected_names = Set<Text>()

pub live members = @saved.value.members
pub live on_offer = @saved.value.outings
pub live season = @saved.value.season
pub live reached = reach.reached(@members, @season.outings)
pub live left_out = reach.left_out(@members, @season.outings)
pub live lists = draw_up(@members, @season.outings)
pub live trips = trips_by_name(@members, @season.outings, @lists)
pub live selected = @left_out.filter(member => @selected_names.has(member.name))

// These are the names of those who'd have an outing, if the preview came about.
pub live previewed =
  @preview.map(outings => Set.of(reach.reached(@members, outings).map(member => member.name)))

// These are the people whom a suggestion or a new outing is meant for.
pub live in_question = if @selected.is_empty() { @left_out } else { @selected }
pub live can_undo = @history.can_undo()
pub live can_redo = @history.can_redo()
pub live was_save_unreadable = @saved.is_unreadable

pub fn add(outing: Outing) { change_season(it => it.add(outing)) }

pub fn grow_and_add(outing: Outing) {
  change_season(it => {
    it.resize(it.max_outings + 1)
    it.add(outing)
  })
}

pub fn remove(id: Int) { change_season(it => it.remove(id)) }

pub fn toggle_pin(id: Int) {
  if confirm_up_to_date() { change_club(club => club.toggle_pin(id)) }
}

pub fn resize(max_outings: Int) { change_season(it => it.resize(max_outings)) }

pub fn clear() { change_season(it => it.clear()) }

// This panics, and changes nothing, if the season would lose or change a pinned outing.
pub fn adopt(season: Season) { change_season(it => it = season) }

// A form knows its outing by its id, so no id may be used again, even once its outing has gone.
// It's drawn at random, since a count that was kept in the plan would go back with Undo and Start
// again.
pub fn offer(outing: Outing) { change_club(club => club.offer(outing, random_id(1 << 53))) }

// These two panic, and change nothing, unless the outing is on offer just as it was `seen`.
pub fn revise(seen: Outing, outing: Outing) { change_club(club => club.save_outing(seen, outing)) }

pub fn delete_outing(seen: Outing) { change_club(club => club.delete_outing(seen)) }

pub fn set_members(members: [Member]) { change_club(club => club.set_members(members)) }

// Returns how many were added. The file is read against the latest replies, since another tab may
// have added some.
pub fn add_late_replies(text: Str) -> Int {
  var added = 0
  change_club(club => {
    late = reply_files.read_late(text, club.members)
    club.add_members(late)
    added = late.size
  })

  added
}

// These three put a whole club in this one's place, with its own pins.
pub fn start_again() {
  replace_club(club => @history.change(edit club, it => it = sample_club))
}

pub fn step_back() { replace_club(club => @history.undo(edit club)) }

pub fn step_forward() { replace_club(club => @history.redo(edit club)) }

// These two end any preview, since the suggestions follow the selection.
pub fn select(people: [Member]) {
  end_preview()
  @selected_names = Set.of(people.map(member => member.name))
}

pub fn toggle_selected(name: Str) {
  end_preview()
  if @selected_names.has(name) {
    @selected_names.swap_remove(name)
  } else {
    @selected_names.add(name)
  }
}

pub fn show_preview(outings: [Outing]) { @preview = outings }

pub fn end_preview() { @preview = none }

fn change_season(make_change: fn(edit Season)) {
  if not confirm_up_to_date() { return }
  var changed = copy @season
  make_change(edit changed)
  change_club(club => club.set_season(changed))
}

// Makes a change that Undo can take back. If it fails, nothing is saved.
fn change_club<E>(make_change: fn(edit Club) fails E) {
  catch_up()
  was = copy @saved.value
  var now = copy was
  make_change(edit now)
  save_step(was, now)
}

// The claims in app.stet are about the two clubs that this is given.
fn save_step(was: Club, now: Club) {
  if now != was { @history.record(was) }
  @saved.set(now)
  settle()
}

fn replace_club(make_change: fn(edit Club)) {
  if not confirm_up_to_date() { return }
  var club = copy @saved.value
  make_change(edit club)
  @saved.set(club)
  settle()
}

// A frozen tab isn't told of saves. This takes in any that it missed, and says if there were some.
pub fn catch_up() -> ignorable Bool {
  shown = copy @saved.value
  @saved.read_again()
  if @saved.value == shown { return false }
  forget_history()
  true
}

// A press that was chosen from figures that are out of date might not do what they promised.
fn confirm_up_to_date() -> Bool {
  was_behind = catch_up()
  if was_behind {
    toasts.show("The plan had changed in another tab, so that wasn’t done.")
  }

  not was_behind
}

fn forget_history() {
  @history.clear()
  settle()
}

// A preview is out of date after any change, and whoever now has an outing leaves the selection.
fn settle() {
  @preview = none
  select(@selected)
}

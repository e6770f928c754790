// What a secretary does on the page, for any page test.
import test_tabs { BrowserTab, css, open_tab, wait }

pub fn open_replies_tab() -> BrowserTab {
  tab = open_tab("/")
  tab.click("Replies")
  tab
}

// A file is chosen with one of the two buttons, or dropped on the Replies tab or one part of it.
pub type Route = open_button | late_button | drop | drop_on(Text)

// The file is called c.csv.
pub fn give_file(tab: BrowserTab, route: Route, bytes: [u8]) { give_files(tab, route, [bytes]) }

// Several files can only be dropped, since the buttons let just one be chosen.
pub fn give_files(tab: BrowserTab, route: Route, contents: [List<u8>]) {
  require contents.size == 1 or route is :drop | :drop_on(_)

  names = List.filled_by(contents.size, at => if at == 0 { Text("c.csv") } else { "c{at + 1}.csv" })
  for at, bytes in contents { tab.add_file(names[at], "text/csv", bytes) }
  tab.click("Replies")
  match route {
    :open_button => tab.type("Open your own", names[0])
    :late_button => tab.type("Add late replies", names[0])
    :drop => tab.drop_files(css(".replies"), names.map(name => name[..]))
    :drop_on(target) => tab.drop_files(target, names.map(name => name[..]))
  }

  wait(1s)
}

// The text of a download that's meant to be opened in a spreadsheet.
import csv

pub fn csv_text(write_rows: fn(edit csv.Writer)) -> Text {
  var writer = csv.Writer.for_people(',')
  write_rows(edit writer)

  // Excel needs this mark to read the file as UTF-8.
  "\u{feff}{writer.take_text()}"
}

expect csv_text(writer => writer.write_row(["Zoë", "1"])) == "\u{feff}Zoë,1\r\n"

// The text of files of replies, for any test that needs one.

pub const headings = "Name,Interests,Free days,Budget,Longest walk\n"

// Of the made-up outings, the matinée suits Ann, the brass band suits Bob, and none suits Cyd.
pub const three_replies = headings + """
  Ann,Theatre,Wed,48,800
  Bob,Music Art,Mon Tue,7.50,1250
  Cyd,,Fri,100,5000
  """

// None of these is in the made-up club.
pub const late_file = headings + """
  Zena Hill,music,Mon,5,300
  Abe Young,theatre,Wed,50,1 km
  Bea North,boats,Thu,10,200
  """

pub const later_file = headings + "Bob,Gardens,Tue,60,5000"

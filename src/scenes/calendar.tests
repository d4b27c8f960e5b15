// How the scenes write times, all of which are in March 2031, in UTC. MON to SUN stand for 07:00 to
// 19:30 on the 10th to the 16th, and any other time is written as in "10T09:00".

table Day | date: Int | shown: Str {
  mon     | 10        | "Mon 10 Mar 2031 07:00 to 19:30"
  tue     | 11        | "Tue 11 Mar 2031 07:00 to 19:30"
  wed     | 12        | "Wed 12 Mar 2031 07:00 to 19:30"
  thu     | 13        | "Thu 13 Mar 2031 07:00 to 19:30"
  fri     | 14        | "Fri 14 Mar 2031 07:00 to 19:30"
  sat     | 15        | "Sat 15 Mar 2031 07:00 to 19:30"
  sun     | 16        | "Sun 16 Mar 2031 07:00 to 19:30"
}

// Writes out the times in a text such as "sick ann MON", as a user types them.
pub fn in_full(text: Str) -> Text { text.words().map(word => word_in_full(word)).join(" ") }

fn word_in_full(word: Str) -> Text {
  if Day.all.first_where(it => it.name.upper_ascii() == word) is some(day) {
    return "2031-03-{day.date}T07:00 2031-03-{day.date}T19:30"
  }

  if word.find('T') == 2 { "2031-03-{word}" } else { word }
}

// Puts MON to SUN in place of those shifts, in a text that the program wrote.
pub fn in_short(take text: Text) -> Text {
  for day in Day.all { text = text.replace(day.shown, day.name.upper_ascii()) }
  text
}

// A file as the plain models see it. Its labels and pin groups are words of any type, so that a
// test can draw them from a few that often meet.
pub data File<Word: Key + Copy + Shown> { labels: List<Word>, claims: List<Word>, refs: List<Word> }

pub data Named<Word: Key + Copy + Shown> { name: Text, file: File<Word> }

pub fn File.written_as(self, kind: Str, name: Str) -> Text {
  var text = "{kind} {name}\n"
  for word in @labels { text.add("label {word}\n") }
  for word in @claims { text.add("claim {word}\n") }
  for word in @refs { text.add("ref {word}\n") }
  text
}

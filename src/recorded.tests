// The files in golden/. Every recorded output is a NAME.txt there. Its mission is NAME.json, unless
// the test makes its own from the samples.
import ./mission { Mission }

const files = embed "golden/"

fn text_of(name: Str) -> Text {
  for (file, contents) in files {
    if file == name { return contents.utf8() else panic("it isn't text") }
  }

  panic("there's no such file")
}

pub fn output(name: Str) -> Text { text_of("{name}.txt") }

pub fn source(name: Str) -> Text { text_of("{name}.json") }

pub fn plan(name: Str) -> Mission {
  mission.parse(source(name)) catch e { panic("{e}") }
}

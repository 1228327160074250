// What a run has to say. A command adds to its reply as it goes, so whatever it said before a
// failure is still printed. That's done once the desk is unlocked, so that neither a long search
// nor a pager holds up the other clerks.
import ./agenda { Agenda }
import ./ranking { Search }

pub table Exit | code: u8 {
  done         | 0
  refused      | 1
  no_desk      | 2
  future_day   | 2
  unknown_zone | 2
  disk         | 3
  supervisor   | 4
}

// Output that's slow to work out, and needs no lock.
pub type Report = search(Search) | agenda(Agenda)

pub data Reply {
  text: Text = "",            // for standard output
  report: Report? = none,     // for standard output, after the text
  messages: List<Text> = [],  // for standard error
  exit: Exit = :done,
}

pub fn Reply.failure(exit: Exit, message: Str) -> Reply { Reply { exit, messages: [message] } }

pub fn Reply.print(edit self, text: Str) { @text.add(text) }

pub fn Reply.warn(edit self, message: Str) { @messages.push(message) }

pub fn Reply.output(self) -> Text {
  match @report {
    some(:search(search)) => @text + search.report()
    some(:agenda(agenda)) => @text + agenda.report()
    none => @text
  }
}

// Three workers handle events for some documents. One save has to be retried, which holds up its
// own document, and through a merge a second one, but not the third.

import cores
import keyorder { Outcome }

type Event = append(Text, Text) | save(Save) | merge(Text, Text)

data Save { document: Text, attempts: Int = 0 }

// The keys are documents' names.
locked port Events = keyorder.Executor<Text, Event>

fn handle(edit event: Event) -> Outcome {
  match edit event {
    :append(document, words) => Console.print("{document}: appended \"{words}\"")
    :merge(from, into) => Console.print("{into}: merged {from} in")
    :save(save) => {
      // The disk is busy for the first two attempts. A retry sees the changes to its record.
      save.attempts += 1
      if save.attempts < 3 { return :retry_after(100ms * save.attempts) }
      Console.print("{save.document}: saved at attempt {save.attempts}")
    }
  }

  :done
}

fn submit_events() {
  keyorder.submit(Events, ["draft"], :save(Save { document: "draft" }))
  keyorder.submit(Events, ["draft", "report"], :merge("draft", "report"))
  keyorder.submit(Events, ["report"], :append("report", "The end."))
  keyorder.submit(Events, ["memo"], :append("memo", "Buy tea."))
}

fn main() {
  with Events = keyorder.new<Text, Event>() {
    cores.each(4, thread => {
      if thread > 0 { return keyorder.work(Events, handle) }
      submit_events()
      keyorder.close(Events)
    })
  }
}

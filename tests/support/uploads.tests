// A job record with a cleanup, which prints a line to show when it's dropped.

import keyorder { Executor, Outcome }

// A bad one's cleanup panics.
pub unique type Upload { pub id: Int, is_bad: Bool } cleanup discard(id, is_bad)

pub fn Upload.new(id: Int, is_bad: Bool = false) -> Upload { Upload { id, is_bad } }

fn discard(id: Int, is_bad: Bool) {
  Console.print("dropped {id}")
  if is_bad { panic("a bad cleanup") }
}

pub locked port Uploads = Executor<Int, Upload>

pub fn send(edit upload: Upload) -> Outcome {
  Console.print("ran {upload.id}")
  :done
}

// The lines that have been printed so far.
pub fn printed() -> List<Text> { Console.print.calls.map(call => call.args.t) }

// Reads what the technician types: with a line editor and menus at a terminal, and otherwise as
// plain lines.
import io
import screen_io { ScreenIo }
import system
import terminal { NoTerminal }
import unix { Terminal }
import extra/prompt { Input, LineResult, Menu }

// `commands` keeps the session's history. Answers to questions stay out of it.
pub type Keyboard { commands: Input }

pub type Reply = yes | no | skip | stop

pub fn Keyboard.new() -> Keyboard { Keyboard { commands: Input.new("chain> ", []) } }

// Returns the next command, or none once the input has ended. Ctrl-C only discards the line.
pub fn Keyboard.read_command(edit self) -> Text? {
  match edit_line(edit @commands) else read_plain_line() {
    :text(typed) => typed.trim().lower_ascii()
    :interrupted => ""
    :eof => none
  }
}

// Returns true for a line that says yes, false for one that says no, and otherwise none.
spec fn yes_or_no(line: Text?) -> Bool? {
  word = try line
  if word == "y" or word == "yes" {
    true
  } else if word == "n" or word == "no" {
    false
  } else {
    none
  }
}

// There's no default, so that a stray Enter can't answer a question. `prompt.confirm` isn't used
// because it has no way to say "I can't tell".
pub fn ask(question: Str) -> Reply {
  claim before read_answer(label) { label == "{question} [yes/no/skip/stop]" }

  // The reply is yes or no just when the last line said so, and no such line is passed over.
  claim if succeeds {
    last read_answer returned line
      and (result is :yes) == (yes_or_no(line) == true)
      and (result is :no) == (yes_or_no(line) == false)
  }

  claim before read_answer(_) {
    every read_answer returned line { yes_or_no(line) is none }
  }

  loop {
    word = read_answer("{question} [yes/no/skip/stop]") else return :stop
    match word {
      "y" | "yes" => return :yes
      "n" | "no" => return :no
      "skip" | "?" => return :skip
      "stop" | "quit" => return :stop
      else => Console.print("Type yes or no, skip if you can't tell, or stop.")
    }
  }
}

// Returns the line in lower case, or none after Ctrl-C or the end of the input.
fn read_answer(label: Str) -> Text? {
  var input = Input.new("{label} ", [])
  line = edit_line(edit input) else {
    Console.print(label)
    read_plain_line()
  }

  :text(typed) = line else return none
  typed.trim().lower_ascii()
}

// Returns the position of the choice, or none if the technician backs out.
pub fn choose(question: Str, take choices: List<Text>) -> Size? {
  if not Terminal.is_terminal(:input) { fail NoTerminal {} }
  var menu = Menu.new(question, choices)
  terminal.prompt(screen => with ScreenIo = screen {
    menu.select() catch _ { none }
  })
}

// Returns none if there's no terminal to edit a line on.
fn edit_line(edit input: Input) -> LineResult? {
  if not Terminal.is_terminal(:input) { return none }
  terminal.prompt(screen => with ScreenIo = screen { input.read() }) catch NoTerminal(_) { none }
}

fn read_plain_line() -> LineResult {
  line = io.read_stdin_line(system.no_limit) else return :eof
  :text(line.utf8_lossy())
}

// Reads what the technician types.
import io
import system

pub type Reply = yes | no | skip | stop

// Returns the next line in lower case, or none once the input has ended.
pub fn read_command() -> Text? {
  line = try io.read_stdin_line(system.no_limit)
  line.utf8_lossy().trim().lower_ascii()
}

// There's no default, so that a stray Enter can't answer a question.
pub fn ask(question: Str) -> Reply {
  loop {
    Console.print("{question} [yes/no/skip/stop]")
    typed = read_command() else return :stop
    match typed {
      "y" | "yes" => return :yes
      "n" | "no" => return :no
      "skip" | "?" => return :skip
      "stop" | "quit" => return :stop
      else => Console.print("Type yes or no, skip if you can't tell, or stop.")
    }
  }
}

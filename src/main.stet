// Plays One Boot in the Mud, a line at a time, on standard input and output.
import cli
import io
import printf
import unicode/wrapping
import ./game { Game }
import ./weather { Weather }

const page_width = 78

// A one-room adventure in which you can't take a step. Type HELP in the game for its commands.
data Options {
  weather: Weather = :fair,  // what kind of day it is
}

Options is cli.Cli { weather as "--weather" }

// Wraps each line of the text, keeping its indent, and leaves a blank line after it all.
fn print_passage(text: Str) {
  for line in text.lines() {
    indent = line.size - line.trim_start().size
    hanging = if indent > 0 { indent + 2 } else { 0 }
    rows = wrapping.at_spaces(line, F64(page_width - hanging), word => F64(word.char_count()))
    if line.is_blank() {
      Console.print("")
      continue
    }

    for at, row in rows {
      Console.print("{" ".repeat(if at == 0 { indent } else { hanging })}{row}")
    }
  }

  Console.print("")
}

fn play(weather: Weather) {
  var game = Game.new(weather), input = io.stdin()
  print_passage(game.opening())
  while not game.is_over {
    Console.print(game.status())
    line = (input.read_line() else return).utf8_lossy()

    // A terminal shows what's typed. Anywhere else, the transcript would have only the answers.
    if not Terminal.is_terminal(:input) { Console.print("> {printf.replace_control_chars(line)}") }
    print_passage(game.respond(line))
  }
}

fn main() -> u8 {
  options = cli.read<Options>("one-boot") catch e { return cli.report(e) }
  play(options.weather) catch e { return io.report(1, "one-boot: {e}") }
  0
}

// Reads the lines that players type.
import ./day { Number }
import ./event { Action }
import ./lines { max_line_size }
import ./mouth { Ailment, Trouble }
import ./nerve { Nerve }
import ./temper { Comfort }
import ./tooth { Row, Tooth, tooth_named }

pub const max_name_size = 16

pub type Command =
  | act(Action)
  | say(Text)
  | look
  | nerves
  | chart
  | chart_of(Number)
  | ledger
  | help
  | quit
  | mistake(advice: Text)

// A line that isn't a command, with advice for whoever typed it.
data BadCommand { advice: Text }

// Names are only letters, so that none can pass for a message from the game.
pub fn parse_name(line: [u8]) -> Text? {
  name = (try line.utf8()).trim().lower_ascii()
  is_plain = 1 <= name.size <= max_name_size and name.bytes.all(byte => byte.is_letter())
  if is_plain { name } else { none }
}

// Returns none for a blank line.
pub fn interpret(line: [u8]) -> Command? {
  if line.size > max_line_size { return :mistake("That line is too long.") }
  if line.trim().is_empty() { return none }
  parse(line) catch bad { Command.mistake(bad.advice) }
}

fn parse(line: [u8]) -> Command {
  text = line.trim().utf8_lossy()
  if text.chars.any(char => char.is_unsafe_to_print()) {
    fail BadCommand { advice: "Plain text only, please." }
  }

  lowered = text.lower_ascii()
  match lowered.words().list() {
    ["open"] => :act(:open_day)
    ["close"] => :act(:close_day)
    ["next"] => :act(:call_next)
    ["next", number] => :act(:call(parse_number(number)))
    ["mind", number] => :act(:mind(parse_number(number)))
    ["out"] | ["climb", "out"] => :act(:climb_out)
    ["climb", row] => :act(:climb(parse_row(row)))
    ["tap", tooth] => :act(:attend(:tap(parse_tooth(tooth))))
    ["numb", nerve] => :act(:attend(:numb(parse_nerve(nerve))))
    ["wake", nerve] => :act(:attend(:wake(parse_nerve(nerve))))
    ["fill", tooth] => :act(:treat(Trouble { tooth: parse_tooth(tooth), ailment: :cavity }))
    ["file", tooth] => :act(:treat(Trouble { tooth: parse_tooth(tooth), ailment: :pressure }))
    [word] if Comfort.from_name(word) is some(comfort) => :act(:attend(:soothe(comfort)))
    ["warn"] => :act(:attend(:warn))
    ["guess", tooth, ailment] => {
      :act(:attend(:guess(Trouble { tooth: parse_tooth(tooth), ailment: parse_ailment(ailment) })))
    }
    ["dismiss"] => :act(:attend(:dismiss))
    ["chart"] => :chart
    ["chart", number] => :chart_of(parse_number(number))
    ["day"] => :ledger
    ["look"] => :look
    ["nerves"] => :nerves
    ["say", _, ..] => :say(text["say".size..].trim())
    ["help"] => :help
    ["quit"] => :quit
    ["tap" | "fill" | "file", ..] => fail BadCommand { advice: "Name one tooth, from a1 to c8." }
    ["numb" | "wake", ..] => fail BadCommand { advice: "Name one nerve. See `nerves`." }
    ["climb", ..] => fail BadCommand { advice: "Name one row: a, b or c." }
    ["mind", ..] => fail BadCommand { advice: "Name one manticore by its number. See `day`." }
    ["guess", ..] => fail BadCommand { advice: "Try `guess b3 cavity` or `guess b3 pressure`." }
    ["soothe", ..] => fail BadCommand { advice: "Soothe it with `sing`, `scratch` or `praise`." }
    else => fail BadCommand { advice: "That isn't a command. Try `help`." }
  }
}

fn parse_number(word: Str) -> Number {
  if word.to_int() is some(typed) and Number.of(typed) is some(number) { return number }
  fail BadCommand { advice: "The manticores are numbered 1 to 4. See `day`." }
}

fn parse_row(word: Str) -> Row {
  Row.from_name(word) else fail BadCommand { advice: "The rows are a, b and c." }
}

fn parse_tooth(word: Str) -> Tooth {
  tooth_named(word) else fail BadCommand { advice: "The teeth run from a1 to c8." }
}

fn parse_nerve(word: Str) -> Nerve {
  Nerve.from_name(word) else fail BadCommand { advice: "There's no such nerve. See `nerves`." }
}

fn parse_ailment(word: Str) -> Ailment {
  Ailment.from_name(word) else fail BadCommand { advice: "A guess is `cavity` or `pressure`." }
}

test "a name is a few letters, in either case" {
  expect parse_name(" Ann ") == "ann"
  expect parse_name(each("", "ann bob", "!!", "a".repeat(17))) is none
}

test "speech keeps its case and its spacing" {
  expect parse("  SAY  Mind the  fangs! ") == :say("Mind the  fangs!")
}

test "speech can't forge a line or drive a terminal" {
  expect parse(each("say hi\r!! OUT", "say \u{1b}[2J")) fails BadCommand { .. }
}

test "any line is a command or gets advice" (line: List<u8>) {
  _ = parse(line) catch bad { expect bad.advice != "" }
}

test "a tool needs a real tooth or nerve" {
  expect parse("FILE  C8") == :act(:treat(Trouble { tooth: 23, ailment: :pressure }))
  expect parse("wake blue2") == :act(:attend(:wake(:blue2)))
  expect parse(each("tap", "tap a9", "fill a1 a2", "numb green", "climb d")) fails BadCommand { .. }
}

test "each command means the tooth that it names" {
  row = each(0..3)
  column = each(1..=8)
  name = "{"abc"[row..row + 1]}{column}"
  tooth = row * 8 + column - 1
  cavity = Trouble { tooth, ailment: :cavity }
  pressure = Trouble { tooth, ailment: :pressure }
  expect interpret("tap {name}") == :act(:attend(:tap(tooth)))
  expect interpret("fill {name}") == :act(:treat(cavity))
  expect interpret("file {name}") == :act(:treat(pressure))
  expect interpret("guess {name} cavity") == :act(:attend(:guess(cavity)))
  expect interpret("guess {name} pressure") == :act(:attend(:guess(pressure)))
}

test "each command means the nerve that it names" {
  nerve = each(Nerve.all)
  expect interpret("numb {nerve.name}") == :act(:attend(:numb(nerve)))
  expect interpret("wake {nerve.name}") == :act(:attend(:wake(nerve)))
}

test "a manticore is named by a number from 1 to 4" {
  number = each(1..=4)
  expect parse("next {number}") == :act(:call(number))
  expect parse("mind {number}") == :act(:mind(number))
  expect parse("chart {number}") == :chart_of(number)
  expect parse("next {each("0", "5", "-1", "x", "1 2", "9".repeat(30))}") fails BadCommand { .. }
}

// What a player sees when they ask.
import unicode
import ./bill { Bill }
import ./chart { Finding }
import ./day { Booking }
import ./dentist { Dentist, Depth, row_at }
import ./event { Refusal }
import ./mouth { Complaint, Mouth, Trouble }
import ./nerve { Nerve }
import ./surgery { Surgery }
import ./tooth { Row, Tooth, teeth_per_row, tooth_count, tooth_name }
import ./visit { Visit }

pub fn look(surgery: Surgery, viewer: Dentist) -> Text {
  team = "Team: {surgery.team.map(dentist => whereabouts(dentist)).join(", ")}."
  visit = surgery.visit else return "{team}\n{surgery.empty_chair().advice}"
  var lines: List<Text> = [
    "{visit.name} [patience {visit.temper.patience}]",
    rows(visit.mouth),
    team,
  ]
  if viewer.is_watching() { lines += signs(visit) }
  if visit.jaws.phase == :shut { lines.push(Refusal.jaws_shut.advice) }
  if visit.jaws.phase == :closing { lines.push("!! {countdown(visit.jaws.seconds_left)}") }
  lines.join("\n")
}

// Returns the lines about what can only be seen from outside.
pub fn signs(visit: Visit) -> List<Text> {
  var lines: List<Text> = [complaints(visit.mouth)]
  if visit.temper.whim is some(comfort) { lines.push(comfort.hint) }
  if visit.jaws.phase == :gulping { lines.push(gulping) }
  lines
}

pub const gulping = "! Its throat bobs. A swallow is coming: `warn` the others."

pub fn countdown(seconds: Int) -> Text {
  "The jaws close in {seconds.with_noun("second", "seconds")}."
}

pub fn complaints(mouth: Mouth) -> Text {
  felt = mouth.complaints()
  gesture = if felt.is_empty() {
    "shrugs: nothing hurts"
  } else {
    "points with its tail: {pains(felt)}"
  }

  if mouth.numbed.is_empty() { return "It {gesture}." }
  "With {mouth.numbed.map(nerve => nerve.name).join(" and ")} numb, it {gesture}."
}

pub fn pains(felt: [Complaint]) -> Text {
  felt
    .map(complaint => match complaint.ailment {
      :cavity => "a stab at {tooth_name(complaint.felt_at)}"
      :pressure => "a throb at {tooth_name(complaint.felt_at)}"
    })
    .join(", ")
}

pub fn bite(mouth: Mouth) -> Text {
  shares = Row.all.map(row => "{mouth.bite.percent_on(row)}% on row {row.name}")
  "The bite settles: {shares.join(", ")}."
}

pub fn heading(to: Depth) -> Text { row_at(to).map(row => "to row {row.name}") else "out" }

fn whereabouts(dentist: Dentist) -> Text {
  if dentist.job is :climbing(to) { return "{dentist.name} climbing {heading(to)}" }
  if dentist.minding is some(number) { return "{dentist.name} minding number {number}" }
  row = row_at(dentist.depth) else return "{dentist.name} outside"
  if dentist.is_finishing() { return "{dentist.name} finishing in row {row.name}" }
  "{dentist.name} in row {row.name}"
}

fn rows(mouth: Mouth) -> Text {
  var text = ""
  for row in Row.all.reversed() {
    teeth = List.filled_by(teeth_per_row, column => tooth_cell(mouth, row.tooth(column)))
    text.add("  {teeth.join("")} {mouth.bite.percent_on(row)}% of the bite\n")
  }

  "  {"~".repeat(16)} throat {"~".repeat(15)}\n{text}  {"=".repeat(17)} lips {"=".repeat(16)}  (numb)  filled+"
}

fn tooth_cell(mouth: Mouth, tooth: Tooth) -> Text {
  name = tooth_name(tooth) + if mouth.enamel[tooth] == :filled { "+" } else { "" }
  (if mouth.is_numb(tooth) { "({name})" } else { " {name}" }).pad_end(5)
}

// Draws the nerves as an outline, with all the teeth on each.
pub fn nerves(mouth: Mouth) -> Text {
  lines = Nerve.all.map(nerve => nerve_row(mouth, nerve))
  unicode.format_table(lines, []).trim_end()
}

fn nerve_row(mouth: Mouth, nerve: Nerve) -> List<Text> {
  indent = "  ".repeat(Nerve.all.count(other => other.carries(nerve)))
  state = if mouth.numbed.has(nerve) { " (numb)" } else { "" }
  var teeth = List<Text>()
  for tooth in 0..tooth_count {
    if nerve.carries(mouth.roots[tooth].twig) { teeth.push(tooth_name(tooth)) }
  }

  ["{indent}{nerve.name}{state}", teeth.join(" ")]
}

pub fn final_chart(visit: Visit) -> Text {
  findings = visit.chart.findings()
  var cells: List<List<Text>> = [["Tooth", "Your guess", "The truth", "Felt at", "In the end"]]
  cells += findings.map(finding => finding_row(visit, finding))
  found = findings.count(finding => finding.verdict == :found)
  imagined = findings.count(finding => finding.verdict == :imagined)
  "--- The chart of {visit.name}: {outcome(visit)} ---\n"
    + unicode.format_table(cells, [])
    + "You found {found} of {visit.chart.troubles.size} troubles, "
    + "with {imagined.with_noun("wrong guess", "wrong guesses")}."
}

fn outcome(visit: Visit) -> Str {
  if visit.is_cured() { "cured" } else { "still in pain" }
}

fn finding_row(visit: Visit, finding: Finding) -> List<Text> {
  Trouble { tooth, ailment } = finding.trouble
  if finding.verdict == :imagined {
    return [tooth_name(tooth), ailment.name, "no {ailment.name}"]
  }

  origin = if visit.chart.on_arrival.has(finding.trouble) { "" } else { ", once the bite shifted" }
  [
    tooth_name(tooth),
    if finding.verdict == :found { ailment.name } else { "(missed)" },
    "{ailment.name}{origin}",
    tooth_name(visit.mouth.roots[tooth].felt_at),
    if visit.mouth.has(tooth, ailment) { "still hurts" } else { "gone" },
  ]
}

pub fn receipt(bill: Bill) -> Text {
  work = if bill.is_cured {
    "the cure"
  } else {
    "finding {bill.found} of the troubles that it came with"
  }

  limit = if bill.is_limited() { " (limited by its fee)" } else { "" }
  "The bill: {bill.owed()} for {work}{limit}, less {bill.discount()} for "
    + "{bill.wrong_guesses.with_noun("wrong guess", "wrong guesses")}. "
    + "It pays {bill.total()} gold, of a fee of {bill.fee}."
}

pub fn ledger(surgery: Surgery) -> Text {
  today = surgery.day else return Refusal.never_opened.advice
  time = today.seconds_left.with_noun("second", "seconds")
  cells = today.bookings.map(booking => booking_row(surgery, booking))
  page = "--- Day {today.number}: {time} left, takings {today.takings()} gold ---\n"
    + unicode.format_table(cells, []).trim_end()
  if today.is_running() { return page }
  "{page}\nThat includes a bonus of {today.bonus()}. Best takings: {today.best_takings()} gold."
}

fn booking_row(surgery: Surgery, booking: Booking) -> List<Text> {
  kind = if booking.earlier_visit is none { "new" } else { "return visit" }
  [
    "{booking.number}",
    booking.patient.name,
    "fee {booking.fee()}",
    kind,
    progress(surgery, booking),
  ]
}

fn progress(surgery: Surgery, booking: Booking) -> Text {
  match booking.place {
    :waiting(patience) => {
      minders = surgery.team.filter(dentist => dentist.minding == booking.number)
      names = minders.map(minder => minder.name).join(", ")
      "waiting, patience {patience}" + if minders.is_empty() { "" } else { ", minded by {names}" }
    }
    :in_chair => {
      visit = surgery.visit else panic("the day has a manticore in the chair")
      "in the chair, patience {visit.temper.patience}"
    }
    :seen(visit) => "left {outcome(visit)}, paid {booking.paid()}"
    :walked_out => "walked out, paid 0"
    :sent_home => "went home, paid 0"
  }
}

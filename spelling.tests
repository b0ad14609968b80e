import system { FakeDisk }
import ./book_helpers {
  error_on, listed, one_date_answer, outline, report_on, sample_meetings, write_book,
  write_sample_book,
}
import ./helpers { change, sample_holidays, write_calendar }
import ./input { Malformed }

with Fs, Disk, FileInfo, FileControl = FakeDisk.new()

fn write_typo(security: Str) {
  write_book(["M1,{security},2027-01-20", "M3,ACME,2027-02-10"], ["A,Ash,ACME,5,1"])
}

test "a loan is refused if a coming meeting spells its security in another case or with blanks" {
  typo = each("Acme", "AC ME", "ACME\u{a0}", "ACME\u{200b}")
  write_typo(typo)
  expect error_on("2027-01-14")
    == "loans.csv, line 2: security: \"ACME\" differs from meeting M1's \"{typo}\" "
      + "only in case or in blanks, which may be invisible"
}

test "a misspelled security comes before later rows and files, coverage and notice periods" {
  write_sample_book()
  change("loans.csv", "AMCE", "acme")
  match each(0..4) {
    0 => {}
    1 => change("loans.csv", "Ash", "Oak")
    2 => write_calendar(sample_holidays[..2])
    else => Fs.files["loans.csv"].extend("\nG,Ash,ACME,many,1,")
  }

  files: List<Text> = ["loans.csv", "gone.csv"]
  expect report_on("2027-01-14", files[..each(1, 2)]) fails Malformed {
    file: "loans.csv",
    line: 7,
    ..,
  }
}

test "a misspelled security is printed escaped" {
  write_typo("AC\u{85}ME")
  expect error_on("2027-01-14").contains(`meeting M1's "AC\u{85}ME"`)
}

test "a passed meeting's spelling doesn't count" {
  write_typo("Acme")
  expect listed(report_on("2027-01-21").to_send) == "A recall by 2027-02-08 for M3"
}

test "a loan whose security is near no coming meeting's has no meeting" {
  write_book(sample_meetings, ["A,Ash,{each("core", "AMCE", "ACME.")},5,1"])
  expect report_on("2027-01-14").no_meeting.map(entry => entry.loan.id) == ["A"]
}

test "two meetings may be spelled alike if no loan is near them" {
  write_book(sample_meetings + ["M5,Dune,2027-01-27"], ["A,Ash,ACME,5,1"])
  expect outline(report_on("2027-01-14"))[1..3] == ["M4: ; 0 0 0 0", "M5: ; 0 0 0 0"]
}

test "the call for one record date takes any spelling of a security" {
  write_book(sample_meetings, ["A,Ash,acme,5,1"])
  expect one_date_answer() == "recall by 2027-01-15"
}

// No two of these are alike, since only blanks and the case of A to Z are ignored.
table Stem    | text: Str {
  plain       | "az"
  swapped     | "za"
  accent      | "azé"
  upper       | "azÉ"
  soft_hyphen | "az\u{ad}"
}

table Blank  | text: Str {
  space      | " "
  tab        | "\t"
  no_break   | "\u{a0}"
  zero_width | "\u{200b}"
  order_mark | "\u{feff}"
}

type Place = Int where 0 <= it <= 2
data Spelling { stem: Stem, capitals: Place, blank: (Blank, Place)? }

// The security as its cell is read, without any space or tab around it.
fn Spelling.text(self) -> Text {
  var text = @stem.text[..@capitals].upper_ascii() + @stem.text[@capitals..]
  if @blank is some((blank, at)) { text.insert(at, blank.text) }
  copy text.trim()
}

test "a loan is under each coming meeting that's spelled like it, or else it's refused" (
  loans: List<Spelling>,
  meetings: List<(Spelling, Bool)>,
) {
  // Each loan is tried with a meeting of its own too, so that an exact match hides no other.
  rows = meetings + if each(false, true) { loans.map(loan => (loan, true)) } else { [] }
  write_book(
    List.filled_by(rows.size, n => {
      "M{n},{rows[n].0.text()},{if rows[n].1 { "2027-01-14" } else { "2027-01-13" }}"
    }),
    List.filled_by(loans.size, n => "L{n},Ash,{loans[n].text()},5,1"),
  )

  var pairs = List<Text>()
  for n, loan in loans {
    var reasons = List<Text>()
    for m, (spelling, is_coming) in rows {
      if not is_coming or spelling.stem != loan.stem { continue }
      pairs.push("L{n} M{m}")
      if spelling.text() != loan.text() {
        reasons.push("\"{loan.text()}\" differs from meeting M{m}'s \"{spelling.text()}\"")
      }
    }

    if not reasons.is_empty() {
      _ = report_on("2027-01-14") catch Malformed(e) {
        expect e.file == "loans.csv" and e.line == n + 2
        expect reasons.any(reason => e.reason.contains(reason))
        return
      }

      panic("L{n} was left out of a meeting")
    }
  }

  standings = report_on("2027-01-14").meetings.flat_map(plan => plan.loans)
  expect standings.map(each => "{each.loan.loan.id} {each.meeting_id}").sorted() == pairs.sorted()
}

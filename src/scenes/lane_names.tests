// Which names mean the same lane, in a plan and as typed.
import server/scenarios { run_command }
import ./helpers {
  Digit, credit, edit_saved_route, open_plan, short_route, with_plan, work, write_route,
}

// What a name may be made of, and how a person reads each piece.
const name_pieces: List<List<(Text, Text)>> = [
  [("a", "a"), ("A", "a")],
  [("é", "é"), ("E\u{301}", "é"), ("e\u{200d}\u{301}", "é"), ("र्", "र्")],
  " \u{a0}\u{1680}\u{2000}\u{2003}\u{2007}\u{200a}\u{202f}\u{205f}\u{3000}".char_list()
    .map(space => ("{space}", " ")),
  "\u{ad}\u{200b}\u{200c}\u{200d}\u{2060}\u{feff}".char_list().map(unseen => ("{unseen}", "")),
]

type PieceKind = Int where 0 <= it <= 3

// Each piece's kind, which of that kind it is in two spellings, and whether the second lacks it.
type Spellings = List<(PieceKind, Digit, Digit, Bool)> where it.size <= 5

// The name as it's written, and as it's read.
fn spell(pieces: [(PieceKind, Digit)]) -> (Text, Text) {
  chosen = pieces.map(((kind, which)) => name_pieces[kind][which % name_pieces[kind].size])
  read = chosen.map(piece => copy piece.1).join("")
  (chosen.map(piece => copy piece.0).join(""), read.words().list().join(" "))
}

test "a lane's name may be typed in any case and spacing, in any script" with scenarios {
  (planned, typed) = each(
    ("École  Road", "\tÉCOLE road "),
    ("école", "E\u{301}cole"),
    ("तांबट आळी", "तांबट   आळी"),
    ("12", "12"),
  )
  with_plan(() => {
    write_route("bala", short_route.replace("Market", planned))
    open_plan()
    expect work("bala", "begin\ndone 0\n ALSO  2 {typed}\r\n")
      .contains("\nServed in {planned}: 2 of 5.\n")
  })
}

test "a name that was pasted into the plan can be typed, and prints as the plan has it"
    with scenarios {
  (tambat, darya) = ("Tambat\u{a0}Ali", "दर्\u{200d}या गल्ली")
  with_plan(() => {
    write_route("asha", "{tambat},22,10,0,0\n{darya},8,10,50,0\nA3,10,10,100,0\n")
    open_plan()
    typed = "begin\ndone 2\nbegin\ndone 5\nalso 1 TambatAli\nalso 19 Tambat Ali\n"
      + "also 2 दर्या गल्ली\nalso 1 tam\u{ad}bat \u{200b}\u{202f} ali\n"
    expect work("asha", typed).lines().filter(line => not line.starts_with("Next: ")) == [
      "Serving: {tambat} (22 households, 10 kg). 3 lanes left, cart 0/100 kg.",
      "Serving: {darya} (8 households, 10 kg). 2 lanes left, cart 10/100 kg.",
      "No: there's no such lane.",
      "Served in {tambat}: 21 of 22.",
      "Served in {darya}: 7 of 8.",
      "Served in {tambat}: 22 of 22.",
    ]
    expect credit("asha") == "29 29 0 1 10"
  })
}

test "open and also take two names for the same lane just if they read the same" (pieces: Spellings)
    with scenarios {
  set_time_limit(120s)
  (first, first_read) = spell(pieces.map(piece => (piece.0, piece.1)))
  (second, second_read) =
    spell(pieces.filter(piece => not piece.3).map(piece => (piece.0, piece.2)))
  with_plan(() => {
    write_route("bala", short_route.replace("Market", first))
    opened = run_command("open day plan")
    if first_read == "" {
      expect opened.exit_code == 1 and opened.stderr.contains("not blank")
      return
    }

    is_same = first_read == second_read
    expect work("bala", "begin\ndone 0\nalso 2 {second}\n").contains("\nServed in ") == is_same

    write_route("chhaya", short_route.replace("Market", second))
    reopened = run_command("open tuesday plan")
    expect reopened.stderr.contains("twice") == is_same
    expect (reopened.exit_code == 0) == (not is_same and second_read != "")
  })
}

test "in a day that's already saved with two spellings, each still names its own lane"
    with scenarios {
  with_plan(() => {
    write_route("asha", "T_Ali,10,1,0,0\nT Ali,20,1,0,0")
    write_route("bala", "T-Ali,30,1,0,0")
    open_plan()
    edit_saved_route("asha", "T_Ali", "T\u{a0}Ali")
    edit_saved_route("bala", "T-Ali", "T\u{202f}Ali")

    _ = work("bala", "begin\n")
    _ = work("asha", "begin\ndone 0\nbegin\ndone 0\n")
    _ = work("bala", "done 0\n")
    typed = "also 1 t\u{a0}ali\nalso 2 t ali\nalso 3 t\u{202f}ali\n"
    expect work(each("asha", "bala"), typed).lines().filter(line => line.starts_with("Served")) == [
      "Served in T\u{a0}Ali: 1 of 10.",
      "Served in T Ali: 2 of 20.",
      "Served in T\u{202f}Ali: 3 of 30.",
    ]
    expect credit("(all)").ends_with(" 54 0")
  })
}

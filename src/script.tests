const limits = Limits { key_count: 100, server_count: 3 }

test "each kind of line is read, up to the limits of its numbers" {
  (text, step) = each(
    ("get 0", Step.request(Operation { key: 0, action: :get }, none)),
    ("put 99 4294967295", :request(Operation { key: 99, action: :put(4_294_967_295) }, none)),
    (
      "delete 007 via r2 1",
      :request(Operation { key: 7, action: :delete }, Via { range: "r2", generation: 1 }),
    ),
    (
      "put 1 0 via r0 99999999999999999999",
      :request(Operation { key: 1, action: :put(0) }, Via { range: "r0", generation: none }),
    ),
    ("get 99 at 2", :read_at(99, 2, none)),
    ("get 0 at 00 via r2 3", :read_at(0, 0, Via { range: "r2", generation: 3 })),
    ("split 99", :split(99)),
    ("freeze r2", :freeze("r2")),
    ("commit r10", :commit("r10")),
    ("abort r99999999999999999999", :abort("r99999999999999999999")),
    ("crash 0", :fault(:crash, 0)),
    ("cut 2", :fault(:cut, 2)),
    ("crash leader r1", :leader_fault(:crash, "r1")),
    ("cut leader r3", :leader_fault(:cut, "r3")),
    ("heal 2", :heal(2)),
    ("heal", :heal_all),
    ("show 1", :show(1)),
  )
  expect parse(text, limits) == [Line { number: 1, text, step }]
}

test "blank lines and comments are counted, and words end up singly spaced" {
  lines = parse("\t cut  leader\tr1 \r\n  # a note\r\n\r\n \t\n#heal\nheal", limits)
  expect lines.map(line => "{line.number}: {line.text}") == ["1: cut leader r1", "6: heal"]
  expect parse("get\t70  at 2", limits).map(line => line.text) == ["get 70 at 2"]
  expect parse("", limits).is_empty()
}

test "the first wrong line is named" {
  (text, problem) = each(
    ("jump 3", Problem.bad_form),
    ("GET 1", :bad_form),
    ("get", :bad_form),
    ("put 1", :bad_form),
    ("get 1 # a note", :bad_form),
    ("get 1 via r1", :bad_form),
    ("get 1 via r1 1 1", :bad_form),
    ("split 5 via r1 1", :bad_form),
    ("get 1 at", :bad_form),
    ("get 1 at 0 at 0", :bad_form),
    ("get 1 at 0 via r1", :bad_form),
    ("get 1 via r1 1 at 0", :bad_form),
    ("get 1 at 0 via r1 1 at 0", :bad_form),
    ("put 1 1 at 0", :bad_form),
    ("delete 1 at 0", :bad_form),
    ("split 5 at 0", :bad_form),
    ("heal leader r1", :bad_form),
    ("show", :bad_form),
    ("get\u{c}1", :bad_form),
    ("get 100", :bad_key),
    ("get 100 at 0", :bad_key),
    ("get at 0", :bad_key),
    ("split 100", :bad_key),
    ("get -0", :bad_key),
    ("get +1", :bad_key),
    ("get 1\u{b}2", :bad_key),
    ("delete 18446744073709551617", :bad_key),
    ("put 1 4294967296", :bad_value),
    ("put 1 1_000", :bad_value),
    ("crash 3", :bad_server),
    ("cut 3", :bad_server),
    ("heal 3", :bad_server),
    ("show 3", :bad_server),
    ("get 1 at 3", :bad_server),
    ("get 1 at -0", :bad_server),
    ("get 1 at leader r1", :bad_server),
    ("crash leader", :bad_server),
    ("freeze 2", :bad_name),
    ("commit r", :bad_name),
    ("cut leader r-1", :bad_name),
    ("get 1 via R1 1", :bad_name),
    ("get 1 via r1 0", :bad_generation),
    ("get 1 at 0 via r1 0", :bad_generation),
    ("get 1 via r1 -1", :bad_generation),
  )
  expect parse("get 1\n\n{text}\njump\n", limits) fails BadLine { number: 3, problem }
}

test "any text is read or refused" (text: Text) {
  _ = parse(text, limits) catch _ { return }
}

table Ending | text: Str {
  lf         | "\n"
  cr         | "\r"
  cr_lf      | "\r\n"
}

table Content | text: Str {
  blank       | ""
  spaces      | " \t"
  comment     | "# heal"
  command     | "heal"
}

test "every command is read, with its line's number, however each line ends" (
  lines: List<(Content, Ending)>,
  last: Content,
) {
  var text = each<Text>("", "\u{feff}"), numbers = List<Size>(), number: Size = 1
  for (content, ending) in lines {
    // After a carriage return, a line feed is part of the same ending.
    if content is :blank and ending is :lf and text.ends_with("\r") { continue }
    if content is :command { numbers.push(number) }
    text.add(content.text + ending.text)
    number += 1
  }

  expect parse(text + "jump", limits) fails BadLine { number, problem: :bad_form }
  if last is :command { numbers.push(number) }
  expect parse(text + last.text, limits).map(line => line.number) == numbers
}

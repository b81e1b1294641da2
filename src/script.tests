fn names_in(word: Str) -> List<Text> {
  var keys = parse_keys(word), names = List<Text>()
  while keys is some(left) {
    (name, rest) = left.split_first()
    names.push(name)
    keys = rest
  }

  names
}

test "a line may have several commands" {
  put = Batch { keys: :one("motto"), action: :put("we  are #1") }
  expect parse_line(" put ann motto we  are #1 ;restart server 3; restart client bob")
    == :commands([:ask("ann", :batch(put)), :restart(:server(3)), :restart(:client("bob"))])
  expect parse_line("restart coordinator") == :commands([:restart(:coordinator)])
  expect parse_line("show ") == :show
  expect parse_line(each("", " \t", "# get; put")) is none
}

test "a scan may have a pattern for keys, and then one for values" {
  expect parse_line("scan ann") == :commands([:ask("ann", :scan(Filter {}))])
  expect parse_line(`scan ann inv*; scan bob * 	{1..2}  * `) == :commands([
    :ask("ann", :scan(Filter { keys: Pattern("inv*") })),
    :ask("bob", :scan(Filter { keys: Pattern("*"), values: Pattern(`{1..2}  *`) })),
  ])
}

test "a range stands for each of its numbers" {
  expect names_in("page\{9..11}.txt") == ["page9.txt", "page10.txt", "page11.txt"]
  expect names_in("\{9223372036854775807..9223372036854775807}") == ["9223372036854775807"]
  expect names_in("1..3") == ["1..3"]
}

test "a leading zero at either end pads every number to the longer end" {
  expect names_in(each(`{008..010}`, `{8..010}`, `{08..010}`, `{008..10}`)) == ["008", "009", "010"]
  expect names_in(`{01..100}`) is ["001", "002", .., "099", "100"]
  expect names_in(`{0..10}`) is ["0", "1", .., "9", "10"]
  expect names_in(`{0..00}`) == ["00"]
}

test "each mistake is named" {
  expect parse_line([0xff]) fails :not_utf8
  expect parse_line(each("fetch ann a", "get ann a;")) fails :unknown_command
  expect parse_line("put ann a") fails :bad_put
  expect parse_line("get ann a b") fails :bad_get
  expect parse_line("delete a") fails :bad_delete
  expect parse_line(each("scan", "scan ; get ann a")) fails :bad_scan
  expect parse_line(each(`scan ann k{1..3}*`, `scan ann { x`, `scan ann *}`)) fails :bad_pattern
  expect parse_line(each("retire", "retire ann bob", "retire a b c d e")) fails :bad_retire
  expect parse_line(each("show 1", "get ann a; show")) fails :bad_show

  node = each("", "ann", "server -1", "server 4294967296")
  expect parse_line("restart {node}") fails :bad_restart
}

table Opening | written: Str {
  nothing     | ""
  put         | "put a k"
  get         | "get a"
  scan        | "scan"
  retire      | "retire"
  restart     | "restart client"
  show        | "show"
}

table Word         | written: Str {
  mark             | "#"
  plain            | "x"
  begins_with_mark | "#1"
  ends_with_mark   | "C#"
  two_marks        | "##"
  bad_range        | `{2..1}`
}

test "a line is refused for a comment just when a command has # as a word" (
  first: (Opening, List<Word>),
  others: List<(Opening, List<Word>)>,
) {
  commands = [first] + others
  gap = each(" ", "\t")
  line = commands
    .map(((opening, words)) => {
      opening.written + words.map(word => gap + word.written).join("")
    })
    .join(";")

  is_comment = line.trim().starts_with("#")
  has_mark = commands.any(((_, words)) => words.has(:mark))
  var refusal = ""
  _ = parse_line(line) catch mistake {
    refusal = mistake.message
    none
  }

  expect (refusal == "a comment has to be alone on its line") == (has_mark and not is_comment)
}

test "a malformed range is refused" {
  key = each(
    `{2..1}`,
    `{1}`,
    `{1..2`,
    `}1..2{`,
    `}{1..2`,
    `{-1..2}`,
    `{1..2}{1..2}`,
    `{0..9223372036854775808}`,
  )
  expect parse_line("get ann {key}") fails :bad_range
}

test "no key makes the parser panic" (key: Text) {
  _ = parse_line("get ann {key}") catch _ { none }
}

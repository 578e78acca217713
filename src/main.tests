// These tests run the real main, and the real Python, on a simulated machine.
import server/scenarios { CommandResult, run_command }

const people = "name,city\n山田 太郎,Kyoto\nZoe\u{308},Le Mans\n"

fn with_tool(scene: fn()) {
  scenarios.run(main, autostart: false, files: [("people.csv", people)], scene)
}

fn failed(exit_code: u8, message: Str) -> CommandResult {
  CommandResult { exit_code, stderr: "lineup: {message}\n" }
}

fn heading_line(options: Str) -> Text { run_command("people.csv {options}").stdout.lines()[1] }

fn first_heading(options: Str, input: Str) -> Text {
  run_command("-m 1=5 {options}", input: input).stdout.lines()[1].first_bytes(9)
}

// Returns the lines below the headings, without the rules.
fn rows_for(options: Str, input: Str) -> List<Text> {
  outcome = run_command(options, input: input)
  expect outcome.exit_code == 0
  outcome.stdout.lines()[3..].filter(line => not line.starts_with("+")).map(line => "{line}")
}

fn notes_for(input: Str, options: Str = "") -> List<Text> {
  outcome = run_command(options, input: input)
  expect outcome.exit_code == 0
  outcome.stderr.lines().map(line => line.trim_prefix("lineup: "))
}

// ---- Input, options and failures ----

test "a file or standard input is printed as a table" with scenarios {
  expected = """
    +-----------+---------+
    | name      | city    |
    +-----------+---------+
    | 山田 太郎 | Kyoto   |
    | Zoe\u{308}       | Le Mans |
    +-----------+---------+

    """
  with_tool(() => {
    expect run_command("people.csv") == CommandResult { stdout: expected }
    expect run_command("", input: people) == CommandResult { stdout: expected }
    expect run_command("- --format tsv", input: people.replace(",", "\t"))
      == CommandResult { stdout: expected }
  })
}

test "a TSV file's quotes and commas are text" with scenarios {
  expected = """
    +---------------------+------+
    | item                | size |
    +---------------------+------+
    | "Chef" knife, steel | 8"   |
    | "包丁"              |      |
    +---------------------+------+

    """
  with_tool(() => {
    scenarios.write_file("stock.tsv", "item\tsize\n\"Chef\" knife, steel\t8\"\n\"包丁\"\t\n")
    expect run_command("stock.tsv --format tsv") == CommandResult { stdout: expected }
  })
}

test "rows may end in a lone CR, and a blank one is skipped" with scenarios {
  with_tool(() => {
    expect run_command("", input: "name\rAnn\r\rBo\r")
      == CommandResult { stdout: "+------+\n| name |\n+------+\n| Ann  |\n| Bo   |\n+------+\n" }
  })
}

test "the width is 80 unless it's given" with scenarios {
  with_tool(() => {
    expect run_command("", input: "x".repeat(200)).stdout.lines()[0].size <= 80
    expect run_command("", input: "x".repeat(76)).stdout.lines().size == 3
    expect run_command("", input: "x".repeat(77)).stdout.lines().size == 4
    expect run_command("-w 81", input: "x".repeat(77)).stdout.lines().size == 3
  })
}

test "the policy for ambiguous characters sets their width" with scenarios {
  with_tool(() => {
    expect run_command("", input: "°C").stdout == "+----+\n| °C |\n+----+\n"
    expect run_command("--ambiguous wide", input: "°C").stdout == "+-----+\n| °C |\n+-----+\n"
  })
}

test "each failure has its message and exit code, and prints no table" with scenarios {
  with_tool(() => {
    expect run_command("", input: "a\n1,2")
      == failed(1, "line 2: it has 2 cells, but the headings have 1")
    expect run_command("", input: "a,b\n\"1\n2\",x\n3\n")
      == failed(1, "line 4: it has 1 cell, but the headings have 2")
    expect run_command("", input: "a,b\n1, \"x\"\n")
      == failed(1, "line 2: a space comes before a cell's opening quote")
    expect run_command("people.csv -w 5")
      == failed(1, "the most important column needs a width of 6")
    expect run_command("missing") == failed(2, "\"missing\": no such file or folder")
    for width in ["0", "65536", "wide"] {
      expect run_command("people.csv -w {width}").exit_code == 2
    }
  })
}

test "a refusal doesn't repeat a control character from the command line" with scenarios {
  with_tool(() => {
    for option in [
      "-p \x1b[1m=1",
      "-m \u{202e}=1",
      "--max \x1b[1m=1",
      "-n \x1b[1m",
      "-w \x1b[1m",
      "--\x1b[1m",
      "\x1b[1m",
    ] {
      outcome = run_command(option, input: people)
      expect outcome.exit_code == 2 and outcome.stdout == ""
      expect outcome.stderr.char_list().filter(char => char.is_unsafe_to_print()) == ['\n']
    }
  })
}

// ---- Dropping columns ----

test "priorities and minimums decide which columns are shown" with scenarios {
  with_tool(() => {
    expect heading_line("-w 16") == "| name | city  |"
    expect heading_line("-w 15") == "| name      |"
    expect heading_line("-w 15 -p city=1") == "| city    |"
    expect heading_line("-w 15 --priority name=-1") == "| city    |"
    expect heading_line("-w 15 --min city=4") == "| name | city |"
    expect heading_line("-w 80 -m city=80") == "| name      |"
  })
}

test "a hyphen doesn't lower a default minimum, though a line may break there" with scenarios {
  input = "id,name,x\n1,Anne-Marie,y\n"
  expected = """
    +----+-------+---+
    | id | name  | x |
    +----+-------+---+
    | 1  | Anne- | y |
    :    : Marie :   :
    +----+-------+---+

    """
  with_tool(() => {
    expect run_command("-w 18", input: input) == CommandResult {
      stdout: "+----+\n| id |\n+----+\n| 1  |\n+----+\n",
      stderr: "lineup: dropped column 2 \"name\" to fit the screen\n"
        + "lineup: dropped column 3 \"x\" to fit the screen\n",
    }

    expect run_command("-w 18 -m name=5", input: input) == CommandResult { stdout: expected }
  })
}

test "a priority or a minimum that can't apply is refused" with scenarios {
  with_tool(() => {
    expect run_command("people.csv -p town=1") == failed(2, "no column is headed \"town\"")
    for option in ["-p city", "-p city=high", "-m city=0", "-m city=65536", "-m town=1"] {
      expect run_command("people.csv {option}").exit_code == 2
    }
  })
}

test "each dropped column is noted, and its characters aren't" with scenarios {
  with_tool(() => {
    expect notes_for("\"\x1b\nb\",a,c\né,1,2", "-w 5 -p a=1")
      == [`dropped column 1 "\x1b b" to fit the screen`, `dropped column 3 "c" to fit the screen`]
  })
}

type Length = Int where 1 <= it <= 15
type Rank = Int where -1 <= it <= 1
type Screen = Int where 1 <= it <= 60
data Sample { word: Length, priority: Rank?, minimum: Length?, cap: Length? }

fn Sample.room(self, screen: Screen) -> Int {
  3 + (@minimum else max(min(min(@word, 12), min(screen - 4, @cap else 12)), 1))
}

fn Sample.is_refused(self) -> Bool { (@minimum else 1) > (@cap else 65_535) }

test "the command drops what a plain model does" (drawn: [Sample; 4], screen: Screen)
    with scenarios {
  // Many of the caps are refused, so each table is also tried without them.
  has_caps = each(false, true)
  samples = drawn.map(sample => Sample { ..sample, cap: if has_caps { sample.cap } else { none } })
  var kept: List<Int> = [0, 1, 2, 3], options = "-w {screen}"
  while 1 + kept.sum(at => samples[at].room(screen)) > screen {
    lowest =
      kept.find_min_by(at => (samples[at].priority else 0, -at)) else panic("one cell always fits")
    _ = kept.remove(lowest)
  }

  for at, sample in samples {
    if sample.priority is some(priority) { options.add(" -p {at}={priority}") }
    if sample.minimum is some(minimum) { options.add(" -m {at}={minimum}") }
    if sample.cap is some(cap) { options.add(" --max {at}={cap}") }
  }

  cells = samples.map(sample => "\"a {"x".repeat(sample.word)}\nb\"")
  with_tool(() => {
    outcome = run_command(options, input: "0,1,2,3\n" + cells.join(","))
    if samples.find_where(sample => sample.is_refused()) is some(at) {
      expect outcome == failed(2, "--min is above --max for column {at + 1} \"{at}\"")
      return
    }

    expect outcome.exit_code == if kept.is_empty() { 1 } else { 0 }
    for at in 0..4 {
      expect outcome.stdout.contains("| {at} ") == kept.has(at)
      expect outcome.stderr.contains("dropped column {at + 1} \"{at}\"")
        == not (kept.is_empty() or kept.has(at))
    }
  })
}

// ---- Capping columns ----

test "text that's wider than its cap wraps, with no note" with scenarios {
  input = "id,note\n1,Call before delivery on Friday after ten\n2,Leave at the door\n"
  expected = """
    +----+----------------------+
    | id | note                 |
    +----+----------------------+
    | 1  | Call before delivery |
    :    : on Friday after ten  :
    | 2  | Leave at the door    |
    +----+----------------------+

    """
  with_tool(() => {
    expect run_command("-w 80 --max note=20", input: input) == CommandResult { stdout: expected }
  })
}

test "the last cap counts, and a column that needs less stays narrower" with scenarios {
  input = "name,city\nAda Lovelace,London\nAlan Turing,Wilmslow\n"
  expected = """
    +--------------+----------+
    | name         | city     |
    +--------------+----------+
    | Ada Lovelace | London   |
    | Alan Turing  | Wilmslow |
    +--------------+----------+

    """
  with_tool(() => {
    expect run_command("-w 80 --max name=4 --max city=40 --max name=30", input: input)
      == CommandResult { stdout: expected }
  })
}

test "a cap cuts longer words, so a column that was dropped may fit" with scenarios {
  input = "id,email\n1,taro.yamada@example.jp\n2,zoe@example.ch\n"
  expected = """
    +----+----------+
    | id | email    |
    +----+----------+
    | 1  | taro.yam |
    :    : ada@exam :
    :    : ple.jp   :
    | 2  | zoe@exam |
    :    : ple.ch   :
    +----+----------+

    """
  with_tool(() => {
    expect run_command("-w 17 --max email=8", input: input) == CommandResult { stdout: expected }
  })
}

test "the other columns use the width that a capped one can't" with scenarios {
  input = """
    fault,fix
    the pump leaks oil when it has run for an hour,new seal
    the fan is loud and it rattles at top speed,oil it
    no power,swap the fuse and test the plug

    """
  expected = """
    +------------------------+---------------------------------+
    | fault                  | fix                             |
    +------------------------+---------------------------------+
    | the pump leaks oil     | new seal                        |
    : when it has run for an :                                 :
    : hour                   :                                 :
    | the fan is loud and it | oil it                          |
    : rattles at top speed   :                                 :
    | no power               | swap the fuse and test the plug |
    +------------------------+---------------------------------+

    """
  with_tool(() => {
    expect run_command("-w 60 --max fault=22", input: input) == CommandResult { stdout: expected }
  })
}

test "a cap counts cells, and not characters" with scenarios {
  input = "id,備考\n1,来週の会議は本社で\n2,café crème\n"
  expected = """
    +----+---------+
    | id | 備考    |
    +----+---------+
    | 1  | 来週の  |
    :    : 会議は  :
    :    : 本社で  :
    | 2  | café    |
    :    : crème   :
    +----+---------+

    """
  with_tool(() => {
    outcome = run_command("-w 40 --max 備考=7", input: input)
    expect outcome.exit_code == 0 and outcome.stdout == expected
    expect outcome.stderr == run_command("", input: input).stderr
  })
}

test "an equal --min and --max fix a column's width, and its heading wraps" with scenarios {
  input = "delivery status,id\nopen,1\nsent,2\n"
  expected = """
    +-----------+----+
    | delivery  | id |
    : status    :    :
    +-----------+----+
    | open      | 1  |
    | sent      | 2  |
    +-----------+----+

    """
  with_tool(() => {
    expect run_command("-w 80 --min 'delivery status=9' --max 'delivery status=9'", input: input)
      == CommandResult { stdout: expected }
  })
}

test "a cap loses no wide character or escape, and cuts no number" with scenarios {
  input = "a,b,sum due\n山田,x\x07,\"1,200\"\nab,y,.25\n"
  with_tool(() => {
    outcome = run_command("--find-numbers --max a=1 --max b=1 --max 'sum due'=5", input: input)
    expect outcome.exit_code == 0
    expect outcome.stderr == run_command("--find-numbers", input: input).stderr
    expect outcome.stdout == """
      +----+------+----------+
      | a  | b    |  sum due |
      +----+------+----------+
      | 山 | x    | 1,200    |
      : 田 : \\x07 :          :
      | ab | y    |      .25 |
      +----+------+----------+

      """
  })
}

test "a cap gives way to an emoji sequence or a flag, in every row" with scenarios {
  with_tool(() => {
    outcome = run_command("--max a=1", input: "a\n👍🏽🇯🇵\nabcdef\n")
    expect outcome.exit_code == 0 and outcome.stderr.contains("emoji")
    expect outcome.stdout == """
      +------+
      | a    |
      +------+
      | 👍🏽 |
      : 🇯🇵   :
      | abcd |
      : ef   :
      +------+

      """
  })
}

test "a cap applies to every column that has its heading" with scenarios {
  with_tool(() => {
    expect rows_for("--max é=1", "é,b, e\u{301}\nxy,xy,xy\n")
      == ["| x | xy | x |", ": y :    : y :"]
  })
}

test "a cap that can't apply is refused" with scenarios {
  input = "id,note\n1,Call first\n"
  with_tool(() => {
    expect run_command("--max town=1", input: input) == failed(2, "no column is headed \"town\"")
    expect run_command("--max note=65535", input: input) == run_command("", input: input)
    for cap in ["note=0", "note=-1", "note=65536", "note=wide", "note", "note=0 --max note=9"] {
      outcome = run_command("-w 80 --max {cap}", input: input)
      expect outcome.exit_code == 2 and outcome.stdout == "" and outcome.stderr.contains("--max")
    }
  })
}

test "a --min above its --max is refused, even if the column wouldn't be shown" with scenarios {
  with_tool(() => {
    for width in [80, 8, 1] {
      expect run_command("-w {width} --min note=10 --max note=9", input: "id,note\n1,Call first\n")
        == failed(2, `--min is above --max for column 2 "note"`)
    }
  })
}

test "the refusal goes by the last values, and safely names the leftmost column" with scenarios {
  with_tool(() => {
    expect run_command("-m c=3 --max c=2 -m b=3 --max b=2 -m a=3 --max a=3", input: "a,b,c,b")
      == failed(2, `--min is above --max for column 2 "b"`)
    expect run_command("-m a=3 --max a=2 -m b=3 --max b=2 -m a=2 --max b=3", input: "a,b")
      == CommandResult { stdout: "+----+-----+\n| a  | b   |\n+----+-----+\n" }
    expect run_command("-m 'a\x1b\nb=3' --max 'a\x1b\nb=2'", input: "\"a\x1b\nb\"")
      == failed(2, `--min is above --max for column 1 "a\x1b b"`)
  })
}

// ---- Widening columns for their words ----

test "a word isn't cut if its cap and the screen have room for it" with scenarios {
  expected = """
    +----+------------------------+
    | id | note                   |
    +----+------------------------+
    | 1  | taro.yamada@example.jp |
    :    : is late                :
    +----+------------------------+

    """
  with_tool(() => {
    for options in ["-w 200 --max note=25", "-w 38"] {
      expect run_command(options, input: "id,note\n1,taro.yamada@example.jp is late\n")
        == CommandResult { stdout: expected }
    }
  })
}

test "the most important column's words are kept whole first, or else the leftmost's"
    with scenarios {
  input = "email,site\nzoe.m@example.org is late,docs.example.co.jp is down\n"
  with_tool(() => {
    expect rows_for("-w 38", input)
      == ["| zoe.m@example.org | docs.example. |", ": is late           : co.jp is down :"]
    expect rows_for("-w 38 -p site=1", input)
      == ["| zoe.m@example | docs.example.co.jp |", ": .org is late  : is down            :"]
  })
}

type WordLength = Int where 1 <= it <= 24
data Prose { words: [WordLength; 3], priority: Rank, cap: WordLength? }

test "a word is printed whole if its cap and the unused width can hold it" (
  drawn: [Prose; 3],
  screen: Screen,
) with scenarios {
  // Each word repeats a letter of its own.
  words = List.filled_by(3, at => List.filled_by(3, number => {
    "{Char("abcdefghi"[3 * at + number])}".repeat(drawn[at].words[number])
  }))

  var options = "-w {screen + 20}"
  for at, prose in drawn {
    options.add(" -p {at}={prose.priority}")
    if prose.cap is some(cap) { options.add(" --max {at}={cap}") }
  }

  with_tool(() => {
    outcome = run_command(options, input: "0,1,2\n" + words.map(cell => cell.join(" ")).join(","))
    lines = outcome.stdout.lines()
    unused = screen + 20 - lines[0].size
    for heading in lines[1].trim_chars("|").split('|') {
      at = heading.trim().to_int() else panic("a heading is its column's position")
      for word in words[at] {
        if word.size <= min(heading.size - 2 + unused, drawn[at].cap else word.size) {
          expect outcome.stdout.contains(word)
        }
      }
    }
  })
}

// ---- Where lines break ----

test "a no-break character holds on to a wide one" with scenarios {
  with_tool(() => {
    expect rows_for("-w 18 -m price=14", "price\nお支払いは100\u{a0}円です\nお支払いは100 円です\n")
      == [
        "| お支払いは     |",
        ": 100\u{a0}円です     :",
        "| お支払いは100  |",
        ": 円です         :",
      ]

    offices = "office\n本社は東\u{2060}京です\n本社は東\u{feff}京です\n本社は東京です\n"
    expect notes_for(offices)[0].contains("U+2060 U+FEFF")
    expect rows_for("-w 12 -m office=8", offices) == [
      "| 本社は   |",
      ": 東\u{2060}京です :",
      "| 本社は   |",
      ": 東\u{feff}京です :",
      "| 本社は東 |",
      ": 京です   :",
    ]

    names = "name\n担当山田\u{202f}太郎\n担当山田\u{2007}太郎\n出張東京\u{2011}大阪\n"
    expect rows_for("-w 13 -m name=9", names) == [
      "| 担当山    |",
      ": 田\u{202f}太郎   :",
      "| 担当山    |",
      ": 田\u{2007}太郎   :",
      "| 出張東    |",
      ": 京\u{2011}大阪   :",
    ]
  })
}

test "what's held together is cut if it's wider than its column" with scenarios {
  with_tool(() => {
    expect rows_for("-w 12 -m total=8", "total\n合計1234567\u{a0}円です\n")
      == ["| 合計     |", ": 1234567\u{a0} :", ": 円です   :"]
  })
}

test "an option keeps its hyphens" with scenarios {
  commands = "command\nrun with --verbose now\nsee it as (-v) now\n\"or use it \"\"-v\"\" now\"\n"
  with_tool(() => {
    expect rows_for("-w 16 -m command=12", commands) == [
      "| run with     |",
      ": --verbose    :",
      ": now          :",
      "| see it as    |",
      ": (-v) now     :",
      "| or use it    |",
      ": \"-v\" now     :",
    ]
  })
}

test "a line may break after a hyphen that comes after a letter" with scenarios {
  texts = "text\nnow wait--then go\nuse --dry-run first\ncall Anne-Marie\n"
  with_tool(() => {
    expect rows_for("-w 15 -m text=11", texts) == [
      "| now wait--  |",
      ": then go     :",
      "| use --dry-  |",
      ": run first   :",
      "| call Anne-  |",
      ": Marie       :",
    ]
  })
}

test "punctuation isn't stranded beside a wide character" with scenarios {
  input = """
    note
    See it ("東京") now
    sent to @山田 today
    Sieh „東京“ an
    お客様の"至急"便
    お客様の“至急”便

    """
  with_tool(() => {
    expect rows_for("-w 14 -m note=10", input) == [
      "| See it     |",
      ": (\"東京\")   :",
      ": now        :",
      "| sent to    |",
      ": @山田      :",
      ": today      :",
      "| Sieh „東   |",
      ": 京“ an     :",
      "| お客様     |",
      ": の\"至急\"便 :",
      "| お客様の   |",
      ": “至急”便   :",
    ]
    expect rows_for("-w 18", "note\n昨日お客様は\"至急\"と言った\n")
      == ["| 昨日お客様   |", ": は\"至急\"と言 :", ": った         :"]
  })
}

test "a word after a control character isn't cut" with scenarios {
  with_tool(() => {
    expect rows_for("-w 14", "n\nxx\0「Müller\n") == [`| xx\x00     |`, ": 「Müller   :"]
  })
}

test "a Thai leading vowel begins the line that its consonant is on" with scenarios {
  with_tool(() => {
    expect rows_for("-w 16", "note\nจัดส่งสินค้าไปที่เชียงใหม่\n")
      == ["| จัดส่งสินค้าไปที่  |", ": เชียงใหม่      :"]
  })
}

test "a conjunct, or a consonant and its vowel, isn't split" with scenarios {
  with_tool(() => {
    expect rows_for("--max a=2", "a\nಕನ್ನಡ\nราคา\nสบาย\nລາວໄປ\n") == [
      "| ಕ  |",
      ": ನ್ನ :",
      ": ಡ  :",
      "| รา |",
      ": คา :",
      "| ส  |",
      ": บา :",
      ": ย  :",
      "| ລາ |",
      ": ວ  :",
      ": ໄປ :",
    ]
  })
}

// ---- Number columns ----

test "the whole parts of a column's numbers end at the same place" with scenarios {
  amounts = """
    item,amount
    plant,"1,234,567,890.50"
    desk, 98\x20
    refund,-7.25
    stamp,.5
    loss,(1'200.125)
    none,

    """
  expected = """
    +--------+--------------------+
    | item   |             amount |
    +--------+--------------------+
    | plant  | 1,234,567,890.50   |
    | desk   |            98      |
    | refund |            -7.25   |
    | stamp  |              .5    |
    | loss   |        (1'200.125) |
    | none   |                    |
    +--------+--------------------+

    """
  with_tool(() => {
    expect run_command("-n amount", input: amounts) == CommandResult { stdout: expected }
  })
}

test "numbers are lined up by their measured width" with scenarios {
  prices = "品名,price,temp\n茶,\"¥1,200\",21.5°C\n米,１２．５万円,-3°C\n塩,80円,100.25\n"
  with_tool(() => {
    outcome = run_command("--number price -n temp -m price=16 --ambiguous wide", input: prices)
    expect outcome.exit_code == 0
    expect outcome.stdout == """
      +------+------------------+----------+
      | 品名 |            price |     temp |
      +------+------------------+----------+
      | 茶   |   ¥1,200         |  21.5°C |
      | 米   |     １２．５万円 |  -3°C   |
      | 塩   |       80円       | 100.25   |
      +------+------------------+----------+

      """
  })
}

test "the decimal mark may be a comma" with scenarios {
  prices = """
    Stadt,Preis
    Bonn,"1.234,5 €"
    Lyon,1 200 000 €
    Wien,"0,125"
    York,"1,234.50"
    Bern,"CHF 7,05"

    """
  with_tool(() => {
    outcome = run_command("-n Preis --decimal comma", input: prices)
    expect outcome.exit_code == 0 and outcome.stderr.ends_with("numbers, first in row 4\n")
    expect outcome.stdout == """
      +-------+---------------+
      | Stadt |         Preis |
      +-------+---------------+
      | Bonn  |     1.234,5 € |
      | Lyon  | 1 200 000 €   |
      | Wien  |         0,125 |
      | York  |      1,234.50 |
      | Bern  |     CHF 7,05  |
      +-------+---------------+

      """
  })
}

test "a number with an exponent or Swiss separators isn't cut" with scenarios {
  input = "value\n1.2345678901234e-07\n1’234’567’890.50\n6E+23 /mol\n.5e3\n12.5\n1e2e3\n"
  with_tool(() => {
    outcome = run_command("--find-numbers --max value=12", input: input)
    expect outcome.exit_code == 0 and outcome.stderr.ends_with("numbers, first in row 6\n")
    expect outcome.stdout == """
      +---------------------------------+
      |                           value |
      +---------------------------------+
      |             1.2345678901234e-07 |
      | 1’234’567’890.50                |
      |             6E+23 /mol          |
      |              .5e3               |
      |            12.5                 |
      |                           1e2e3 |
      +---------------------------------+

      """
    expect run_command("-n a -w 16", input: "a\n1.2345678901234e-07\n")
      == failed(1, "the most important column needs a width of 23")
    expect run_command("-n a -w 16", input: "a\n1’234’567’890.50\n")
      == failed(1, "the most important column needs a width of 20")
  })
}

test "the point of an abbreviation is a decimal mark, unless a space follows it" with scenarios {
  input = "prix,e\u{301}te\u{301}\nRs.500,1.5\n\"Rs. 1,200\",20\n\"Rs.1,200\",3e2\n"
  with_tool(() => {
    outcome = run_command("-n prix -n ' été '", input: input)
    expect outcome.exit_code == 0 and outcome.stderr.ends_with("numbers, first in row 3\n")
    expect outcome.stdout == """
      +---------------+------+
      |          prix |  e\u{301}te\u{301} |
      +---------------+------+
      |        Rs.500 |  1.5 |
      | Rs. 1,200     | 20   |
      |      Rs.1,200 |  3e2 |
      +---------------+------+

      """
  })
}

test "a number column's other cells wrap, and are aligned right" with scenarios {
  amounts = "id,net amount\na,1200.5\nb,to be  agreed\nc,\"3.125\n\"\nd,7\x07\n"
  with_tool(() => {
    outcome = run_command("-w 17 -n 'net amount' -m 'net amount=3'", input: amounts)
    expect outcome.exit_code == 0 and outcome.stderr.ends_with("numbers, first in row 2\n")
    expect outcome.stdout == """
      +----+----------+
      | id |      net |
      :    :   amount :
      +----+----------+
      | a  | 1200.5   |
      | b  |    to be |
      :    :   agreed :
      | c  |    3.125 |
      | d  |    7\\x07 |
      +----+----------+

      """
  })
}

test "a number column is left out sooner than have a number cut" with scenarios {
  amounts = "name,amount,state\nAnn,\"1,234,567,890\",open\nBo,0.125,paid\n"
  expected = """
    +------+-------+
    | name | state |
    +------+-------+
    | Ann  | open  |
    | Bo   | paid  |
    +------+-------+

    """
  with_tool(() => {
    expect run_command("-w 35 -n amount -p amount=-1", input: amounts) == CommandResult {
      stdout: expected,
      stderr: "lineup: dropped column 2 \"amount\" to fit the screen\n",
    }

    expect run_command("-w 20 -n amount -p amount=1", input: amounts)
      == failed(1, "the most important column needs a width of 21")
  })
}

test "a heading is never a number, so it may be cut" with scenarios {
  with_tool(() => {
    expect run_command("-w 7 -n 12.50", input: "12.50\n7\n").stdout
      == "+-----+\n| 12. |\n:  50 :\n+-----+\n|   7 |\n+-----+\n"
  })
}

test "an unknown number column or decimal mark is refused" with scenarios {
  with_tool(() => {
    expect run_command("-n total", input: "item,amount\ndesk,98\n")
      == failed(2, "no column is headed \"total\"")
    outcome = run_command("people.csv --decimal dot")
    expect outcome.exit_code == 2 and outcome.stdout == ""
  })
}

test "cells that aren't numbers are noted last, for the number columns that are shown"
    with scenarios {
  table_text = "a,b,c,d,e\n1,\x07,x,1,x\n\" \n\t\n\",y,x,,x\n\u{a0},3,x,2,x\n"
  with_tool(() => {
    expect notes_for(table_text, "-w 20 -n e -n d -n b -n a") == [
      `dropped column 5 "e" to fit the screen`,
      `control characters are shown as escapes: U+0007, first in row 1 of column 2 "b"`,
      `column 1 "a" has cells that aren't numbers, first in row 3`,
      `column 2 "b" has cells that aren't numbers, first in row 1`,
    ]
  })
}

test "columns that are mostly numbers can be found" with scenarios {
  readings = """
    date,2026,half,rate
    2027-01-04,12,1,5%
    2027-01-05,n/a,none,
    2027-01-06,"1,500.5",22,
    2027-01-07,,maybe,12.75%

    """
  expected = """
    +------------+---------+-------+--------+
    | date       |    2026 | half  |   rate |
    +------------+---------+-------+--------+
    | 2027-01-04 |    12   | 1     |  5%    |
    | 2027-01-05 |     n/a | none  |        |
    | 2027-01-06 | 1,500.5 | 22    |        |
    | 2027-01-07 |         | maybe | 12.75% |
    +------------+---------+-------+--------+

    """
  with_tool(() => {
    expect run_command("--find-numbers", input: readings) == CommandResult {
      stdout: expected,
      stderr: "lineup: column 2 \"2026\" has cells that aren't numbers, first in row 2\n",
    }
  })
}

test "finding numbers counts no heading and no blank cell, and adds to --number" with scenarios {
  with_tool(() => {
    for below in ["", " ,x", "2,x\nn/a,x", "2,x\n\u{200b},x", "\"1.0,5\",x"] {
      expect first_heading("--find-numbers", "1,b\n{below}") == "| 1     |"
      expect first_heading("--find-numbers -n 1", "1,b\n{below}") == "|     1 |"
    }

    expect first_heading("--find-numbers", "1,b\n2,x\n\t,x\n\"\n\n\",x") == "|     1 |"
    expect first_heading("--find-numbers --decimal comma", "1\n\"1.0,5\"") == "|     1 |"
    expect first_heading("--decimal comma", "1\n2") == "| 1     |"
  })
}

// ---- Uncertain characters ----

test "control characters are escaped, and a mark with no base is given one" with scenarios {
  input = "id,text\r\n1,\u{301}a\r\n2,x\u{202e}y\x1b\u{301}\r\n3,\"one\r\ntwo\tsix\"\r\n"
  with_tool(() => {
    outcome = run_command("", input: input)
    expect outcome.exit_code == 0 and outcome.stderr.contains("U+202E U+001B")
    expect outcome.stdout == """
      +----+---------------+
      | id | text          |
      +----+---------------+
      | 1  | ◌\u{301}a            |
      | 2  | x\\u202ey\\x1b◌\u{301} |
      | 3  | one           |
      :    : two six       :
      +----+---------------+

      """
  })
}

test "a doubt is noted once, with its characters and its first place" with scenarios {
  with_tool(() => {
    expect notes_for("a,b\n1,x\n2,é°é\nαβγδε,y", "--ambiguous wide") == [
      "characters of ambiguous width were counted as wide (see --ambiguous): "
        + `U+00E9 U+00B0 U+03B1 U+03B2 U+03B3 and 2 more, first in row 2 of column 2 "b"`,
    ]
    expect notes_for("a\x07") == [
      `control characters are shown as escapes: U+0007, first in the heading of column 1 "a\x07"`,
    ]
  })
}

test "every kind of doubt has a note of its own" with scenarios {
  with_tool(() => {
    lines = notes_for("a\né\nकि\n\u{200b}\n👍🏽\n\u{1112}\u{1161}\n\u{e000}\n\u{378}\nא\n\x1b")
    words = [
      "ambiguous", "spacing", "format", "emoji", "Korean", "private", "Unicode", "right", "control",
    ]
    expect lines.size == ruler.Doubt.all.size
    for at, word in words {
      expect lines[at].contains(word) and lines[at].contains("row {at + 1} ")
    }
  })
}

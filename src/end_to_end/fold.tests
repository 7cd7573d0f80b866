// Looking up any spelling of a name, with `check --fold`.
import server/scenarios { run_command }
import ./helpers { failure, files_in, output_of, prefixed, with_filter }

test "check --fold finds a name by its plain form, and prints it as it was asked" with scenarios {
  with_filter("", () => {
    _ = output_of("add f", "flask-sqlalchemy\nzope-interface\nrequests\ncafé\n-a-\n@types/node\n")
    before = files_in("f")

    answers = """
      maybe Flask_SQLAlchemy
      maybe flask.sqlalchemy
      maybe flask-sqlalchemy
      absent flasksqlalchemy
      maybe Zope.-_Interface
      absent Reqeusts
      absent requests_

      """
    asked = answers.replace("maybe ", "").replace("absent ", "")
    expect output_of("check f --fold", asked) == answers
    expect output_of("check f", "Flask_SQLAlchemy\nflask-sqlalchemy\n")
      == "absent Flask_SQLAlchemy\nmaybe flask-sqlalchemy\n"
    expect output_of("check f --fold -- CAFé CAFÉ --A._ A @Types/Node")
      == "maybe CAFé\nabsent CAFÉ\nmaybe --A._\nabsent A\nmaybe @Types/Node\n"
    expect output_of("check f --fold", "\u{feff}REQUESTS\r\n\nzope interface\nzope__interface")
      == "maybe REQUESTS\nabsent \nabsent zope interface\nmaybe zope__interface\n"
    expect output_of("count f requests Requests") == "1 requests\n0 Requests\n"
    expect run_command("check g --fold") == failure(3, "g: no such file or folder")
    expect files_in("f") == before
  })
}

test "check --fold finds a name that was added in another form, as it was added" with scenarios {
  with_filter("", () => {
    _ = output_of("add f Left_Pad")
    expect output_of("check f --fold Left_Pad left-pad LEFT_PAD")
      == "maybe Left_Pad\nabsent left-pad\nabsent LEFT_PAD\n"
  })
}

test "every other command refuses --fold" with scenarios {
  with_filter("", () => {
    _ = output_of("add f requests")
    before = files_in("f")
    for command in [
      "create g --fold",
      "add f --fold a",
      "remove f --fold Requests",
      "count f --fold a",
      "grow f --fold",
      "stats f --fold",
      "verify f --fold",
      "audit f --fold",
      "revision f --fold",
      "rebuild f --fold --revision 1 --names 0",
    ] {
      outcome = run_command(command)
      expect outcome.exit_code == 2 and outcome.stdout == "" and outcome.stderr.contains("--fold")
    }

    expect files_in("f") == before
  })
}

// A part of a name, as it may be spelled and as it is in the plain form.
table Part   | spelled: Str | plain: Str {
  small      | "a"          | "a"
  capital    | "A"          | "a"
  accented   | "É"          | "É"
  dash       | "-"          | "-"
  underscore | "_"          | "-"
  dot        | "."          | "-"
}

type Spelling = List<Part> where it.size <= 4
type Spellings = List<Spelling> where it.size <= 20

fn as_spelled(parts: [Part]) -> Text { parts.map(each => each.spelled).join("") }

fn as_plain(parts: [Part]) -> Text {
  var plain = parts.map(each => each.plain).join("")
  while plain.contains("--") { plain = plain.replace("--", "-") }
  plain
}

test "check --fold agrees with a plain list of names" (
  added_plain: Spellings,
  added_as_spelled: Spellings,
  others: Spellings,
) with scenarios {
  registered = added_plain.map(as_plain) + added_as_spelled.map(as_spelled)
  asked = added_plain + added_as_spelled + others
  expected = asked.map(name => {
    is_known = registered.has(as_plain(name)) or registered.has(as_spelled(name))
    "{if is_known { "maybe" } else { "absent" }} {as_spelled(name)}\n"
  })

  with_filter("--capacity 1 --fingerprint-bits 56", () => {
    _ = output_of("add f", prefixed("", registered))
    _ = output_of("grow f --steps 1 --step-slots 3")
    expect output_of("check f --fold", prefixed("", asked.map(as_spelled))) == expected.join("")
  })
}

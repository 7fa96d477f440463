// The notebook, when it's old, damaged, shared or on a failing disk.
import json
import server/scenarios {
  becomes_true, check_all_or_nothing, main_host, read_file, run_command, start_command, write_file,
}
import ../main { play, with_tool }
import ../notebook { Notebook }
import ../samples { peru }

test "an old notebook's lesson keeps the three syllables that it was taught" with scenarios {
  syllables = `[{"letters":"duck","stress":"strong"},{"letters":"l","stress":"weak"},{"letters":"ing","stress":"weak"}]`
  book = `{"winners":[],"lessons":[{"spelling":"duckling","syllables":X,"sound":"ah k ax l ax ng","role":"beast"}]}`.replace(
    "X",
    syllables,
  )
  with_tool(() => {
    write_file("book", book)
    output = play("A man with a duckling/Had a duckling in bed with a cat/a/a", "--notebook book")
    expect output.contains("had a DUCKling in BED with a CAT   (a syllable over)")
    expect read_file("book") == book
  })
}

test "a damaged notebook is refused and left alone" with scenarios {
  with_tool(() => {
    damaged = each("", `{"winners":["grim"`, `{"winners":["wistful"]}`, `{"later":1}`)
    write_file("book", damaged)
    result = run_command("--notebook book", input: "{peru.replace("/", "\n")}\n1\n")
    expect result.exit_code == 2
      and result.stdout == ""
      and result.stderr.contains("can't open the notebook")
    expect read_file("book") == damaged
  })
}

test "the error for a damaged notebook names it" with scenarios {
  with_tool(() => {
    write_file("verses.json", "\{bad\n")
    result = run_command("--notebook verses.json")
    expect result.exit_code == 2 and result.stdout == ""
    expect result.stderr
      == `fifth-line: can't open the notebook: "verses.json": must be JSON, but has a syntax error at byte 1`
        + "\n"
  })
}

table Book | arguments: Str      | file: Str {
  named    | "--notebook verses" | "verses"
  usual    | ""                  | "/home/ann/.local/state/fifth-line/notebook.json"
}

const short_lesson = "/teach zat\ncat\n\n\n/quit\n"

test "a damaged notebook is named once, whether it's being opened or saved" with scenarios {
  book = each(Book.all)
  damaged = each("", `{bad`, `{"winners":["wistful"]}`, `{"later":1}`, `{"lessons":[{}]}`)
  with_tool(() => {
    player = start_command(book.arguments)
    expect becomes_true(10s, () => player.stdout().contains("Type the first"))
    write_file(book.file, damaged)
    player.type_text(short_lesson)
    expect player.wait_for_exit(1m) == 1 and player.stderr().count(book.file) == 1

    result = run_command(book.arguments)
    expect result.exit_code == 2 and result.stderr.count(book.file) == 1
    expect read_file(book.file) == damaged
  })
}

test "whichever call to the disk fails, the error names the notebook once" with scenarios {
  (book, failing) = (each(Book.all), each(0..150))
  with_tool(() => {
    main_host().edit_disk(disk => { disk.failing_calls = [failing] })
    result = run_command(book.arguments, input: short_lesson)
    code = if result.stderr.contains("can't open") {
      2
    } else if result.stderr.contains("couldn't save") {
      1
    } else {
      0
    }

    expect result.exit_code == code and result.stderr.count(book.file) == min(code, 1)
    expect code != 0 or read_file(book.file) is not none

    // The last choice is past the last call, so every call has had its turn.
    expect failing < 149 or main_host().edit_disk(disk => not disk.failing_calls.is_empty())
  })
}

test "a win that can't be saved is reported, and still counts for the session" with scenarios {
  with_tool(() => {
    result = run_command("--notebook nowhere/book", input: "{peru.replace("/", "\n")}\n1\n")
    expect result.exit_code == 1 and result.stderr.contains("couldn't save")
    expect result.stdout.contains("Recent wins")
  })
}

test "sessions that run at once keep each other's winners" with scenarios {
  with_tool(() => {
    players = [1, 2, 3].map(seed => start_command("--notebook book --seed {seed}"))
    for player in players { player.type_text("{peru.replace("/", "\n")}\n") }
    expect becomes_true(
      10s,
      () => players.all(player => player.stdout().contains("Who gets the part?")),
    )
    for player in players { player.type_text("1\n/quit\n") }
    for player in players { expect player.wait_for_exit(1m) == 0 }
    saved = read_file("book") else panic("the notebook was saved")
    expect json.decode<Notebook>(saved).winners.size == 3
  })
}

test "sessions that run at once keep each other's lessons, and don't bring back a forgotten one"
    with scenarios {
  with_tool(() => {
    _ = play("/!teach zog/dog//", "--notebook book")
    players = [1, 2, 3].map(seed => start_command("--notebook book --seed {seed}"))
    expect becomes_true(
      10s,
      () => players.all(player => player.stdout().contains("Type the first")),
    )
    players[0].type_text("/forget zog\n/teach zat\ncat\n\n\n/quit\n")
    players[1].type_text("/teach zen\nhen\n\n\n/teach zig\npig\n\n\n/quit\n")
    players[2].type_text("{peru.replace("/", "\n")}\n1\n/quit\n")
    for player in players { expect player.wait_for_exit(1m) == 0 }
    saved = json.decode<Notebook>(read_file("book") else panic("the notebook was saved"))
    expect saved.lessons.map(lesson => lesson.spelling).sorted() == ["zat", "zen", "zig"]
    expect saved.winners.size == 1
  })
}

test "a notebook that's damaged during a session isn't written over" with scenarios {
  with_tool(() => {
    player = start_command("--notebook book --seed 1")
    expect becomes_true(10s, () => player.stdout().contains("Type the first"))
    damaged = each(`{"winners":["grim"`, `{"winners":["grim"],"later":1}`)
    write_file("book", damaged)
    player.type_text("/teach zat\ncat\n\n\n/quit\n")
    expect player.wait_for_exit(1m) == 1 and read_file("book") == damaged
  })
}

test "whatever fails, the notebook is the old one or the new one" with scenarios {
  set_time_limit(120s)
  with_tool(() => {
    write_file("book", `{"winners":["grim"]}`)
    check_all_or_nothing("--notebook book --seed 1", input: "A man from Nantucket\na\na\na\n1\n")
  })
}

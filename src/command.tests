fn allowed_at(typed: Str) -> Text? {
  command = try Command.read(typed)
  Stage.all.filter(stage => refusal(command, stage) is none).map(stage => stage.name).join(" ")
}

test allowed_at {
  "quit"          => none
  "/quit"         => "writing audition lesson"
  "/forget zorp"  => "writing audition lesson"
  "/what"         => "writing audition lesson"
  "/teach zorp"   => "writing audition"
  "/teach"        => "writing audition"
  "/About hat"    => "audition"
  "/any goat"     => "audition"
  "/line 1 A cat" => "audition"
  "/line"         => "audition"
}

test "a general command with the wrong words after it is a call for help" {
  typed = each("/", "/quit now", "/new poem", "/swap us", "/taste it", "/forget", "/forget a b")
  expect Command.read(typed) == :general(:help)
}

fn parts(command: Str) -> (Int, Text)? {
  revision = try Revision.read(command)
  (revision.number, revision.text)
}

test parts {
  "/line 1 A cat"              => (0, "A cat")
  `/LiNe   4   "A  Cat," é!  ` => (3, `"A  Cat," é!`)
  "/ line 2 A cat"             => (1, "A cat")
  "/line 2 3 blind mice"       => (1, "3 blind mice")
  "/line 3 /quit"              => (2, "/quit")
  "/line"                      => none
  "/line 2"                    => none
  "/line 3 ..."                => none
  "/line A cat"                => none
  "/line-1 2 cats"             => none
}

test "the number is just 1, 2, 3 or 4" {
  number = each("0", "5", "two", "-1", "+1", "04", "1.5", "4.", "4th", "-9223372036854775808")
  expect Revision.read("/line {number} A cat") is none
}

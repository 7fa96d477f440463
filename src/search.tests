import ./audition { line_up }
import ./samples { directed, nantucket, poem, spellings_in, train }
import ./style { Style }
import ./writer { write_drafts }

test "the grim ending about her hat, on drain, is found with every seed" {
  var rng = random.new(each(0..20))
  read = poem(train)
  drafts = write_drafts(read, Dictionary(), edit rng, directed(read, :grim, "hat", "drain"))
  expect not drafts.is_empty()
  for draft in drafts {
    words = spellings_in(draft.ending.text)
    expect draft.style == :grim and words.has("hat") and words.last() == "drain"
  }
}

// This has more threads than an undirected audition takes.
const crowd = "A king and a sick cat on a train/Lost a hat and a pie and a chain/With a can and a goat and a crane/And Jane and a duke and a boat in a lane"

test "whatever luck can bring, directions to that very ending bring at once" {
  set_time_limit(120s)
  read = poem(each(train, nantucket, crowd))
  var rng = random.new(each(1, 2))
  for lucky in write_drafts(read, Dictionary(), edit rng) {
    about = lucky.ending.ties(read).filter_map(thread => thread.noun?.spelling).join(" ")
    directions = directed(read, lucky.style, about, lucky.ending.line.rhyme_word())
    drafts = write_drafts(read, Dictionary(), edit rng, directions)
    expect drafts.any(draft => draft.pattern == lucky.pattern)
  }
}

test "one sort fills every seat until it runs out" {
  read = poem(train)
  directions = directed(read, :grim, "hat", "drain")
  var rng = random.new(1), heard = List<Draft>(), sizes = List<Int>()
  while sizes.last() != 0 {
    drafts = write_drafts(read, Dictionary(), edit rng, directions, heard)
    seated = line_up(drafts, List.filled(3, Style.grim), heard)
    sizes.push(seated.size)
    heard.append(seated)
  }

  expect sizes.size > 2 and sizes[..sizes.size - 2].all(size => size == 3)
}

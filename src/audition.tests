import ./samples { peru }
import ./writer { drafts_for }

test "the first three styles are seated, with different rhymes" {
  seated = line_up(drafts_for(peru), [:moral, :grim, :twist, :happy], [])
  expect seated.map(draft => draft.style) == [:moral, :grim, :twist]
  expect Set.of(seated.map(draft => "{draft.ending.line.rhyme_word()}")).size == 3
}

test "a style with nothing to say gives up its seat" {
  without_grim = drafts_for(peru).filter(draft => draft.style != :grim)
  expect line_up(without_grim, [:grim, :twist], []).map(draft => draft.style) == [:twist]
}

test "no ending is heard twice, and they run out in the end" {
  all = drafts_for(peru).first_items(40)
  var heard = List<Draft>()
  for _ in 0..40 { heard.append(line_up(all, Style.all, heard)) }
  expect heard.map(draft => draft.ending.text).sorted()
    == Set.of(all.map(draft => draft.ending.text)).keys().sorted()
}

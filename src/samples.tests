// Poems for the tests, with a slash between lines.
import ./dictionary { Dictionary }
import ./poem { Poem }

pub const nantucket = "There once was a man from Nantucket/Who kept all his cash in a bucket/But his daughter, named Nan/Ran away with a man"
pub const beard = "There was an old man with a beard/Who said, 'It is just as I feared!/Two owls and a hen/Four larks and a wren"
pub const peru = "There was an old man from Peru/Who dreamed he was eating his shoe/He awoke in the night/With a terrible fright"

pub fn poem(lines: Str) -> Poem {
  Poem.read(lines.split('/').map(line => "{line}"), Dictionary())
    else panic("a sample has four lines")
}

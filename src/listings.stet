// Finds the files that the command line's arguments stand for, without opening any.
import io

const extensions: List<Text> = [".csv", ".tsv", ".psv", ".tab", ".txt", ".dat"]

// `name` is the first that it was found by, and `aliases` has any later ones. `is_argument` says
// that an argument names the file itself, by any of those. A file that's missing has no size.
pub data Listed {
  path: Path,
  name: Text,
  is_argument: Bool,
  aliases: List<Text> = [],
  size: Int = 0,
}

// `others` names the files in folders that aren't named like delimited text.
pub data Listing { files: List<Listed>, others: List<Text> }

type Identity = (Int, Int)

// A folder stands for the data files anywhere below it, apart from hidden ones.
pub fn Listing.of(paths: [Path]) -> Listing {
  var found = List<Listed>(), others = List<io.WalkEntry>()
  for path in paths {
    if io.stat(path)?.kind != :folder {
      found.push(Listed { path, name: path.display(), is_argument: true })
      continue
    }

    for entry in io.walk(path, below => not is_hidden(below)) {
      if entry.stat.kind is :folder or is_hidden(entry.name) { continue }
      if extensions.any(extension => entry.name.ends_with_no_case_ascii(extension)) {
        found.push(Listed { path: entry.path, name: entry.path.display(), is_argument: false })
      } else {
        others.push(entry)
      }
    }
  }

  // Any of the others may also have been named by itself, or be in a folder that was named twice.
  (files, identities) = merge_aliases(found)
  var seen = Set.of(identities), other_names = List<Text>()
  for entry in others {
    if seen.add(identity(entry.stat)) { other_names.push(entry.path.display()) }
  }

  Listing { files, others: other_names }
}

// A file that's named twice is read once, or each of its unique fields would link to itself. One
// that's missing is kept, and is refused when its turn comes.
fn merge_aliases(take found: List<Listed>) -> (List<Listed>, List<Identity>) {
  var positions = Map<Identity, Int>(), files = List<Listed>()
  for file in take found {
    stat = io.stat(file.path) else {
      files.push(file)
      continue
    }

    at = positions.get_or_insert(identity(stat), files.size)
    if at == files.size {
      files.push(Listed { ..file, size: stat.size })
    } else {
      files[at].aliases.push(file.name)
      if file.is_argument { files[at].is_argument = true }
    }
  }

  (files, positions.keys())
}

fn identity(stat: io.Stat) -> Identity { (stat.device, stat.inode) }

fn is_hidden(below: Str) -> Bool { below.split('/').any(name => name.starts_with(".")) }

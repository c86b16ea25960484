// The chain of scripts above a request, with the hold that each took.
//
// It's passed down in a variable, which anyone can copy or edit. So it supplies the names in a
// message, and can get a request refused, but never counts as holding anything.
import json { Json }
import ./file_id { FileId }
import ./rules { Hold, Mode }
import ./script { Script }

// The scripts between one wrapper and the next, outermost first.
pub type Lineage = List<Script> where it.size > 0

// The one that ran the inner wrapper.
pub fn asking_script(lineage: Lineage) -> read Script { lineage[lineage.size - 1] }

// One hold that a wrapper took. `program` names what it ran, if that's known.
pub data Link { folder: FileId, hold: Hold, lineage: Lineage, wrapper: Int, program: Text? }

// Running calls read each other's chains, even an earlier version's, so these names are fixed.
pub Link is Json { lineage as "callers" }

// `links` come outermost first, and may be of other folders than the request's, which are only
// passed along. `held` has what this process's descriptors prove in the request's folder.
pub data Chain { folder: FileId, links: List<Link>, held: List<Hold> }

// Returns a link whose hold has no descriptor behind it, if there is one.
pub fn Chain.unproven_link(self) -> Link? {
  claim (result is none) == every link in @links { link.folder != @folder or @held.has(link.hold) }

  @links.first_where(link => not @vouches_for(link))
}

fn Chain.vouches_for(self, link: Link) -> Bool { link.folder != @folder or @held.has(link.hold) }

// Returns a line for each script, ending with the one that makes this request.
pub fn Chain.lines(self, lineage: Lineage, lock: Str, mode: Mode) -> List<Text> {
  var lines = List<Text>()
  for link in @links { lines.append(lineage_lines(link.lineage, @action(link))) }
  lines + lineage_lines(lineage, "asks for {lock} ({mode.name})")
}

fn Chain.action(self, link: Link) -> Text {
  what = "{link.hold.lock} ({link.hold.mode.name})"
  if not @vouches_for(link) { return "is said to hold {what}, but no descriptor proves it" }

  place = if link.folder == @folder { "" } else { " in another folder of locks" }
  if link.hold.level == 0 { return "first acquired {what}{place}" }

  first = @links.first_where(outer => {
    outer.folder == link.folder and outer.hold.lock == link.hold.lock and outer.hold.level == 0
  }) else return "reentered {what}{place}"

  "reentered {what}{place}, first acquired by {asking_script(first.lineage).label()}"
}

fn lineage_lines(lineage: Lineage, action: Str) -> List<Text> {
  var lines = lineage.map(each => each.label())
  lines[lines.size - 1].add(" {action}")
  lines
}

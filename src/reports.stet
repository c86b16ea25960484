// What a request says about its wait.
import ./records { Asker }
import ./rules { Hold }
import ./status

// `in_its_way` has the lines for its timeout's report.
pub type Reporter { pub readonly asker: Asker, pub readonly in_its_way: List<Text> }

pub fn Reporter.new(take asker: Asker) -> Reporter { Reporter { asker, in_its_way: [] } }

// Call it before leaving the line, which may let others in who were never in the way.
pub fn Reporter.note_timeout(edit self, folder: Path, wanted: Hold, places_ahead: [Text]) {
  @in_its_way = status.in_its_way(folder, wanted, places_ahead)
}

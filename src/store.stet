// An area's folder, which has the map that people keep and the memory that this program keeps.
import io
import json
import ./area { Area }
import ./memory { Change, Memory, keeps_holds, keeps_sightings }
import ./rows { Problem }

pub fn load_area(folder: Path) -> Area {
  Area.parse(
    io.read_text("{folder}/stretches.csv"),
    io.read_text("{folder}/addresses.csv"),
    io.read_text("{folder}/depots.csv"),
  )
}

pub fn load_memory(folder: Path) -> Memory {
  saved = io.read("{folder}/memory.json") catch io.Error { reason: :missing, .. } {
    return Memory()
  }

  // Starting afresh here would reopen everything that people have closed.
  json.decode_saved<Memory>(saved) catch e {
    fail Problem { message: "memory.json is damaged: {e}" }
  }
}

// Every change is saved here. Runs take turns, and nothing is saved if the change is refused.
pub fn change_memory(folder: Path, change: Change) -> Memory {
  claim before save_memory(_, now) {
    last load_memory returned was
      and keeps_holds(was, now, change)
      and keeps_sightings(was, now, change)
  }

  _lock = io.lock("{folder}/")
  var memory = load_memory(folder)
  memory.apply(change)
  save_memory(folder, memory)
  memory
}

fn save_memory(folder: Path, memory: Memory) {
  io.save("{folder}/memory.json", json.encode(memory))
}

// An area's folder, which has the map that people keep and the memory that this program keeps.
import io
import json
import ./area { Area }
import ./memory { Memory }
import ./rows { Problem }

pub fn load_area(folder: Path) -> Area {
  Area.parse(
    io.read_text("{folder}/stretches.csv"),
    io.read_text("{folder}/addresses.csv"),
    io.read_text("{folder}/depots.csv"),
  )
}

pub fn load_memory(folder: Path) -> Memory {
  saved = io.read("{folder}/memory.json") catch io.Error { reason: :missing, .. } {
    return Memory()
  }

  // Starting afresh here would reopen everything that people have closed.
  json.decode_saved<Memory>(saved) catch e {
    fail Problem { message: "memory.json is damaged: {e}" }
  }
}

// Every change is saved here. Runs take turns, and nothing is saved if `change` fails.
pub fn change_memory(folder: Path, change: fn(edit Memory) fails Problem) -> Memory {
  _lock = io.lock("{folder}/")
  var memory = load_memory(folder)
  change(edit memory)
  io.save("{folder}/memory.json", json.encode(memory))
  memory
}

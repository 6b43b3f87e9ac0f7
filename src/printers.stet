// The print room's printers, which its operator lists in a file.
import json { Json }
import settings
import system
import ./printer { Printer }

// Each printer's name and address.
data Config is Json { printers: Map<Text, system.Setting> }

// Each name has its own line of jobs, so two names for one printer would mix their pages.
pub type Printers { by_name: Map<Text, Printer> } where are_distinct(by_name)

fn are_distinct(by_name: Map<Text, Printer>) -> Bool {
  Set.of(by_name.map((_, printer) => printer.address)).size == by_name.size
}

// Reads the file that the setting PRINTERS names.
pub fn load() -> Printers {
  config = settings.load(() => {
    settings.read_json<Config>(settings.path("PRINTERS") else "printers.json")
  })

  var by_name = Map<Text, Printer>()
  for name, address in config.printers {
    url = settings.parse_url(address)
      else fail settings.invalid("PRINTERS", "the address of {name} isn't an http or https URL")
    by_name[name] = Printer(url)
  }

  if by_name.is_empty() {
    fail settings.invalid("PRINTERS", "the file lists no printers")
  }

  if not are_distinct(by_name) {
    fail settings.invalid("PRINTERS", "two names have one address, so their jobs would be mixed")
  }

  Printers { by_name }
}

pub fn names() -> List<Text> { settings.Given<Printers>.get().by_name.keys() }

pub fn find(name: Str) -> Printer? { settings.Given<Printers>.get().by_name.get(name) }

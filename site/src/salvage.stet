// Keeps the sound stories of a save that can't be read as a whole.
import json { Json, RawJson }
import ./progress { Progress, Record }

// Stories go by their key, which is none if even that can't be read.
pub type Loss = album | stories(keys: List<Int?>)

pub data Salvage { progress: Progress, loss: Loss }

// A Progress's fields are read one at a time, so that damage to one leaves the other. They go
// by their saved names, and `open_key` is saved as "open_year".
data OpenYear is Json { open_year: Int? = none }
data Records is Json { records: List<RawJson> }

// As much as can be read of one story's `[key, record]`.
data Part { key: Int? = none, record: Record? = none }

// Returns none if any of the save is damaged.
pub fn read_whole(save: Str) -> Progress? {
  if Salvage.of(save) is none { json.try_decode<Progress>(save) } else { none }
}

// Returns none if the save is sound.
pub fn Salvage.of(save: Str) -> Salvage? {
  is_readable = read_fields<Progress>(save, "records") is not none
  whole = json.try_decode<Records>(save) else {
    return if is_readable { none } else { Salvage { progress: Progress {}, loss: :album } }
  }

  (records, lost) = sort_out(whole.records.map(it => Part.of(it.text())))
  if is_readable and lost.is_empty() { return none }
  open_key = json.try_decode<OpenYear>(save)?.open_year
  Salvage { progress: Progress { open_key, records }, loss: :stories(lost) }
}

fn Part.of(text: Str) -> Part {
  items = json.try_decode<List<RawJson>>(text) else return Part {}
  first = items.first() else return Part {}
  Part {
    key: json.try_decode<Int>(first.text()),
    record: if items is [_, record] { read_fields<Record>(record.text(), "moves") } else { none },
  }
}

// An unknown field may be a later version's, and is skipped. But if the field that the page
// `always_writes` is missing, the unknown one is more likely that, misspelled.
fn read_fields<T: Json + Owned>(text: Str, always_writes: Str) -> T? {
  fields = try json.try_decode<Map<Text, RawJson>>(text)
  if fields.has(always_writes) { return json.try_decode<T>(text) }
  json.decode_strict<T>(text) catch _ { return none }
}

// Returns the records to keep, and the keys of those that are lost. If a key has two records,
// neither is kept, since choosing would be a guess.
fn sort_out(parts: [Part]) -> (Map<Int, Record>, List<Int?>) {
  // A sound story is kept as it is, whatever has happened to the others.
  claim every part in parts {
    if part.key is some(key) and is_sound(part, parts) {
      result.0.get(key) == part.record and not result.1.has(key)
    }
  }

  // Any other is reported, and nothing is kept in its place.
  claim every part in parts { is_sound(part, parts) or result.1.has(part.key) }
  claim every key, _ in result.0 {
    any part in parts { part.key == key } and not result.1.has(key)
  }

  claim every key in result.1 {
    any part in parts { part.key == key }
  }

  var records = Map<Int, Record>(), lost = List<Int?>()
  for part in parts {
    if part.key is some(key)
        and part.record is some(record)
        and parts.count(it => it.key == key) == 1 {
      records[key] = record
    } else {
      lost.push(part.key)
    }
  }

  (records, lost)
}

spec fn is_sound(part: Part, parts: [Part]) -> Bool {
  part.key is not none and part.record is not none and parts.count(it => it.key == part.key) == 1
}

// The drawn signs on the shelf, and what the browser keeps of them.
import json { Json }
import ./draft { Draft }
import ./drawn { Drawn }
import ./link

pub data Entry { key id: Text, sign: Drawn }

pub fn Entry.new(sign: Drawn) -> Entry { Entry { id: link.key(sign), sign } }

// No sign has two places.
pub type Collection { pub readonly entries: List<Entry> = [] }
  claim every j in 0..@entries.size {
    every i in 0..j { @entries[i].id != @entries[j].id }
  }

pub fn Collection.find(self, id: Str) -> Drawn? { @entries.first_where(it => it.id == id)?.sign }

// The entry takes the place of the same sign, or of the one that it's `replacing`, whichever comes
// first. With neither, it goes at the end.
pub fn Collection.put(edit self, entry: Entry, replacing: Text? = none) {
  claim @entries.has(entry)

  // No other sign is lost, and none is made up.
  claim every it in old @entries {
    it == entry or @entries.has(it) == (it.id != entry.id and it.id != replacing)
  }

  claim every it in @entries { it == entry or (old @entries).has(it) }

  place = @entries.find_where(it => it.id == entry.id or it.id == replacing) else @entries.size
  @entries.retain(it => it.id != entry.id and it.id != replacing)
  @entries.insert(place, entry)
}

pub fn Collection.remove(edit self, id: Str) {
  claim @entries == (old @entries).filter(it => it.id != id)

  @entries.retain(it => it.id != id)
}

// Whether the sheet has the only copy of its drawing. A name doesn't count.
pub fn is_only_copy(sheet: Draft, shelf: [Entry]) -> Bool {
  claim result
    == (sheet.drawing.strokes.size > 0 and not any it in shelf { is_copy(it.sign, sheet) })

  not sheet.drawing.strokes.is_empty() and not shelf.any(it => it.sign.to_sheet().looks_like(sheet))
}

spec fn is_copy(sign: Drawn, sheet: Draft) -> Bool {
  sheet.electrode(:a) == sign.start
    and sheet.electrode(:b) == sign.end
    and (every stroke in sheet.drawing.strokes { sign.drawing.has_stroke_in_color(stroke) })
    and every stroke in sign.drawing.strokes { sheet.drawing.has_stroke_in_color(stroke) }
}

// Each sign is saved as the code in its address.
pub data SavedSigns { codes: List<Text> = [] }
pub SavedSigns is Json

// Reads as much of a save as it can, so that one bad value doesn't lose every sign.
pub fn read_signs(text: Str) -> SavedSigns? {
  document = json.parse(text) catch _ { return none }
  var saved = SavedSigns {}
  for item in try document.at("codes").as_list() { saved.codes.push(item.as_text() else continue) }

  saved
}

// A sign that's damaged is left out.
pub fn SavedSigns.restore(self) -> Collection {
  var collection = Collection {}
  for code in @codes {
    collection.put(Entry(link.read(code) catch _ { continue }))
  }

  collection
}

pub fn SavedSigns.change(edit self, make_change: fn(edit Collection)) {
  var collection = @restore()
  make_change(edit collection)
  @codes = collection.entries.map(it => link.write(it.sign))
}

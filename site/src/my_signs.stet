// The state of the player's own shelf, and everything that changes it.
import storage
import worker
import ./bench
import ./collection { Entry, SavedSigns }
import ./drawn { Drawn }
import ./master

live saved = storage.slot("my_signs", SavedSigns {}, from_text: collection.read_signs)
pub live all = @saved.value.restore()

// The master's price for each sign that it has seen. It has none for one that it can't finish.
var masters_prices = Map<Text, Int?>()

// Only an edited save can hold a sign that the master can't finish.
pub live shown = @all.entries.filter(it => @masters_prices.get(it.id) is not some(none))

live next_to_price = @all.entries.first_where(it => not @masters_prices.has(it.id))

// The stars need these prices. A saved one couldn't be trusted, and a full shelf's take seconds to
// work out, so that's done off the page's thread.
task price_signs {
  restart on @next_to_price

  entry = @next_to_price else return
  design = entry.sign.design()
  answer = await worker.run(() => master.price_for(design))

  // There's no answer if the worker couldn't be loaded.
  @masters_prices[entry.id] = answer else master.price_for(design)
}

// This is none until the master has priced the sign.
pub fn masters_price_of(entry: Entry) -> Int? {
  if entry.id == bench.chosen.key { bench.masters_price } else { try @masters_prices.get(entry.id) }
}

pub fn keep(sign: Drawn, replacing: Text? = none) {
  @saved.change(it => it.change(signs => signs.put(Entry(sign), replacing: replacing)))
}

pub fn delete(id: Str) {
  @saved.change(it => it.change(signs => signs.remove(id)))
  bench.forget(id)
}

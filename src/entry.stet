// A line of the ledger, and what it does to the workroom's totals. A *tally* is an entry for
// finished costumes, and a *transfer* is a draw or a hand-back.
import server/store
import ../share/amounts { Portion }
import ../share/entry_kinds { EntryKind }

pub type Note = Text where it.char_count() <= 200, "Keep the note to 200 characters."

// Who did something, and when.
pub data Signature { user_id: Text, at: Moment }

// Both are entries' ids. They differ if the one that's replaced was a correction itself.
pub data Correction { replaces: Text, place: Text }

// Another table's batch, which was open and had some use of a trim.
pub data Awaited { trim_id: Text, table_id: Text, batch_id: Text }

// `amount` is in steps of the trim's unit, or else it's a number of finished costumes.
pub data Entry {
  kind: EntryKind,
  table_id: Text?,
  trim_id: Text?,
  amount: Portion,
  note: Note = "",
  recorded: Signature,
  struck_out: Signature? = none,
  design: Int = 0,  // For finished costumes, this says which trims they have (designs.stet).
  correction: Correction? = none,

  // The trims in that design that these costumes never count for. When they were recorded, no use
  // of the trim counted, or its amount had changed in the middle of their batch.
  unused_trims: List<Text> = [],

  batch_id: Text? = none,  // The batch that was open at its table.

  // If all the use of a trim was in other tables' open batches, these costumes don't count for it
  // until one of those is closed.
  awaited: List<Awaited> = [],
}
  where (table_id is none) == (kind is :delivery | :write_off)
    and (trim_id is none) == (kind is :finish)

// Where the entry with this id stands among the others. A correction takes the old entry's place.
pub fn Entry.place(self, id: Str) -> Text { @correction?.place else id }

// The entry that takes over from this one, whose id is `id`.
pub fn Entry.corrected(self, id: Str, amount: Portion, recorded: Signature) -> Entry {
  correction = Correction { replaces: id, place: @place(id) }
  Entry { ..self, amount, recorded, correction }
}

// Which way each kind of entry moves trim, as someone at the store's door or at the table sees it.
pub spec fn into_store(kind: EntryKind) -> Int {
  match kind {
    :delivery | :hand_back => 1
    :write_off | :draw => -1
    :finish => 0
  }
}

pub spec fn onto_table(kind: EntryKind) -> Int {
  match kind {
    :draw => 1
    :hand_back => -1
    :delivery | :write_off | :finish => 0
  }
}

pub data Effect { supply: Int = 0, used: Int = 0, finished: Int = 0 }

pub fn Entry.effect(self) -> Effect {
  // The totals and the rules that check them both call this, so they'd share a mistake in it.
  spec counted = if @struck_out is none { @amount } else { 0 }
  claim result.supply - result.used == counted * into_store(@kind)
  claim result.used == counted * onto_table(@kind)
  claim result.finished == if @kind is :finish { counted } else { 0 }

  if @struck_out is not none { return Effect {} }
  match @kind {
    :delivery => Effect { supply: @amount }
    :write_off => Effect { supply: -@amount }
    :draw => Effect { used: @amount }
    :hand_back => Effect { used: -@amount }
    :finish => Effect { finished: @amount }
  }
}

// The keys of the totals that an entry adds to. One that has no trim or no table adds 0 under "".
pub fn Entry.trim_key(self) -> Text { @trim_id else "" }
pub fn Entry.table_key(self) -> Text { @table_id else "" }
pub fn Entry.batch_key(self) -> (Text, Text) { (@table_key(), @batch_id else "") }

pub data EntryIndexes {
  by_table: store.Index<Text>,

  // Transfers, by table and trim, in two parts. The first has no corrections, so its ids are in the
  // order of their places. The second has the corrections that aren't struck out.
  transfers: store.Index<(Text, Text)>,
  transfer_corrections: store.Index<(Text, Text)>,

  // Finished costumes that aren't struck out, by table and design. It also adds them up.
  tallies: store.Index<(Text, Int)>,

  // The same tallies, in two parts. Only the originals' ids are in the order of their places.
  originals: store.Index<(Text, Int)>,
  corrections: store.Index<(Text, Int)>,

  // The same tallies again, added up by table, design and each of their unused trims.
  unused: store.Index<(Text, Int, Text)>,

  // Those of them that belong to a batch, by table and batch.
  in_batch: store.Index<(Text, Text)>,

  // Those of them that awaited other tables' batches, by table.
  awaiting: store.Index<Text>,
}

pub EntryIndexes is store.Indexes<Text, Entry> {
  fn add_keys(edit self, _id: Text, entry: Entry) {
    // The prover can't follow the loop, so these say which keys are added.
    claim every key: Text {
      @by_table.has(key) == ((old @by_table).has(key) or entry.table_id == key)
    }

    claim every key: (Text, Text) {
      is_transfer = entry.table_id == key.0 and entry.trim_id == key.1
      is_correction = is_transfer and entry.correction is not none and entry.struck_out is none
      @transfers.has(key)
          == ((old @transfers).has(key) or (is_transfer and entry.correction is none))
        and @transfer_corrections.has(key)
          == ((old @transfer_corrections).has(key) or is_correction)
    }

    claim every key: (Text, Int) {
      is_added = entry.kind is :finish
        and entry.struck_out is none
        and entry.table_id == key.0
        and entry.design == key.1
      @tallies.has(key) == ((old @tallies).has(key) or is_added)
        and @originals.has(key)
          == ((old @originals).has(key) or (is_added and entry.correction is none))
        and @corrections.has(key)
          == ((old @corrections).has(key) or (is_added and entry.correction is not none))
    }

    claim every key: (Text, Text) {
      is_added = entry.kind is :finish
        and entry.struck_out is none
        and entry.table_id == key.0
        and entry.batch_id == key.1
      @in_batch.has(key) == ((old @in_batch).has(key) or is_added)
    }

    claim every key: Text {
      is_added = entry.kind is :finish
        and entry.struck_out is none
        and entry.table_id == key
        and not entry.awaited.is_empty()
      @awaiting.has(key) == ((old @awaiting).has(key) or is_added)
    }

    table_id = entry.table_id else return
    @by_table.add(table_id)
    if entry.trim_id is some(trim_id) {
      if entry.correction is none {
        @transfers.add((table_id, trim_id))
      } else if entry.struck_out is none {
        @transfer_corrections.add((table_id, trim_id))
      }
    }

    if entry.kind is :finish and entry.struck_out is none {
      @tallies.add_amount((table_id, entry.design), entry.amount)
      if entry.correction is none {
        @originals.add((table_id, entry.design))
      } else {
        @corrections.add((table_id, entry.design))
      }

      if entry.batch_id is some(batch_id) { @in_batch.add((table_id, batch_id)) }
      if not entry.awaited.is_empty() { @awaiting.add(table_id) }
      for trim_id in Set.of(entry.unused_trims) {
        @unused.add_amount((table_id, entry.design, trim_id), entry.amount)
      }
    }
  }
}
